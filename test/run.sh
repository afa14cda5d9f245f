#!/bin/sh
# Tries the built program, $PROGRAM, on a real pipe and on large inputs. It runs in an empty folder.
set -eu

check() {
  [ "$2" = "$3" ] || { echo "$1: expected '$3', but got '$2'"; exit 1; }
}

# A sellout comes through while the pipe is open, and SIGTERM sends the edit that's still held.
edit='{"at":1,"op":"update","shop":"s","fields":{"name":"Toko Ani"}}'
sellout='{"at":1,"op":"update","shop":"s","product":"p","by":-1,"stock":0}'
mkfifo input output
"$PROGRAM" < input > output 2> errors &
pid=$!
exec 3> input 4< output
printf '%s\n' "$edit" "$sellout" >&3
read -r line <&4
check "the sellout" "$line" "$sellout"
kill -TERM "$pid"
check "what was held" "$(cat <&4)" "$edit"
code=0
wait "$pid" || code=$?
check "the exit code" "$code" 143
check "the message" "$(cat errors)" "coalesce: stopped after line 2"
exec 3>&- 4<&-

# The input has ended, and SIGTERM comes while a slow reader takes what was held.
awk 'BEGIN {
  for (s = 0; s < 50000; s++) printf "{\"at\":0,\"op\":\"create\",\"shop\":\"s%d\"}\n", s
}' > shops
"$PROGRAM" shops > output 2> errors &
pid=$!
exec 4< output
read -r line <&4
kill -TERM "$pid"
{ echo "$line"; cat <&4; } | cmp - shops
code=0
wait "$pid" || code=$?
check "the exit code after a late signal" "$code" 143
check "its message" "$(cat errors)" "coalesce: stopped after line 50000"
exec 4<&-

# A full disk stops the filter, though its input is still open.
timeout 20 "$PROGRAM" < input > /dev/full 2> errors &
pid=$!
exec 3> input
echo "$sellout" >&3
code=0
wait "$pid" || code=$?
check "the exit code on a full disk" "$code" 101
check "its message" "$(cat errors)" "coalesce: output was lost: the disk is full"
exec 3>&-

# A bad line isn't named as the place to resume if what came before it was lost.
code=0
printf '%s\n' "$edit" bad | "$PROGRAM" > /dev/full 2> errors || code=$?
check "the exit code for a bad line on a full disk" "$code" 101
check "its message" "$(cat errors)" "coalesce: output was lost: the disk is full"

# A sale of a million changes to 1,000 products, each of which sells out and is restocked.
awk 'BEGIN {
  for (n = 0; n < 1000000; n++) {
    p = n % 1000
    by = stock[p] ? -1 : 150
    stock[p] += by
    printf "{\"at\":%d,\"op\":\"update\",\"shop\":\"s\",\"product\":\"p%d\",", n / 20, p
    printf "\"fields\":{\"price\":%d},\"by\":%d,\"stock\":%d}\n", n, by, stock[p]
  }
}' > sale

# Prints each product's last price, its stock and how often it sold out.
catalog() {
  awk -F '[:,{}]+' '{
    for (i = 2; i < NF; i++) {
      if ($i == "\"product\"") p = $(i + 1)
      if ($i == "\"price\"") price[p] = $(i + 1)
      if ($i == "\"by\"" && (stock[p] += $(i + 1)) == 0) sellouts[p]++
    }
  }
  END { for (p in price) print p, price[p], stock[p], sellouts[p] }' "$1" | sort
}

"$PROGRAM" sale > merged
catalog sale > expected
catalog merged > actual
diff expected actual
check "the products" "$(grep -c ' 6$' actual)" 1000
[ "$(wc -l < merged)" -lt 25000 ] || { echo "too little was merged"; exit 1; }

# Each product changes every 50 ms, so it goes quiet for 50 ms each time, and never for 51.
"$PROGRAM" --quiet 51ms sale | cmp - merged
"$PROGRAM" --quiet 50ms sale > merged
catalog merged | diff expected -
check "the lines after quiet times" "$(grep -c . merged)" 1000000

# A new shop with 200,000 products is deleted within the window, and all of it vanishes.
awk 'BEGIN {
  print "{\"at\":0,\"op\":\"create\",\"shop\":\"s\"}"
  for (p = 0; p < 200000; p++) {
    printf "{\"at\":1,\"op\":\"create\",\"shop\":\"s\",\"product\":\"p%d\"}\n", p
  }
  print "{\"at\":2,\"op\":\"delete\",\"shop\":\"s\"}"
}' > shop
"$PROGRAM" shop > merged
check "the vanished shop" "$(cat merged)" ""

# 300,000 products are taken down, and a sellout of each comes a millisecond before the window ends.
awk 'BEGIN {
  for (n = 0; n < 304999; n++) {
    if (n < 300000) printf "{\"at\":%d,\"op\":\"takedown\",\"shop\":\"s\",\"product\":\"p%d\"}\n", n, n
    if (n < 4999) continue
    printf "{\"at\":%d,\"op\":\"update\",\"shop\":\"s\",\"product\":\"p%d\",", n, n - 4999
    print "\"variant\":\"v\",\"by\":-1,\"stock\":0}"
  }
}' > races
"$PROGRAM" races > merged 2> errors
grep takedown races | cmp - merged
check "the dropped lines" "$(grep -c 'dropped, since' errors)" 300000

# Messages that can't be written change nothing.
"$PROGRAM" races > unheard 2> /dev/full
cmp unheard merged
