#!/usr/bin/env python3
# Tries the built program, $PROGRAM, with --state: at full size, on real pipes and with real kills.
import json
import os
import random
import resource
import shutil
import subprocess
import time

PROGRAM = os.environ["PROGRAM"]
rng = random.Random(1)


# A flash sale of 15,000 lines a second. Products are listed, sell out, and are sometimes deleted.
def sale(count):
    changes, stock = [{"op": "create"}], {}
    while len(changes) < count:
        product = f"p{rng.randrange(30000)}"
        variant = {"product": product, "variant": "v"}
        if product not in stock:
            stock[product] = 2
            changes += [{"op": "create", "product": product}, {"op": "create", **variant, "stock": 2}]
        elif rng.randrange(20) == 0:
            del stock[product]
            changes.append({"op": "delete", "product": product})
        else:
            by = -1 if stock[product] else 2
            stock[product] += by
            update = {"fields": {"price": len(changes)}, "by": by, "stock": stock[product]}
            changes.append({"op": "update", **variant, **update})
    return [
        json.dumps({"seq": seq, "at": seq // 15, "shop": "s", **change}).encode() + b"\n"
        for seq, change in enumerate(changes)
    ]


# Raises an error if an item comes without its parent, or if its stock doesn't add up.
def catalog(lines):
    top = {"below": {}}
    for change in map(json.loads, lines):
        *parents, name = [change[key] for key in ("shop", "product", "variant") if key in change]
        items = top["below"]
        for parent in parents:
            items = items[parent]["below"]
        if change["op"] == "delete":
            del items[name]
            continue
        if change["op"] == "create":
            assert name not in items
            items[name] = {"below": {}, "fields": {}, "stock": change.get("stock", 0)}
        items[name]["fields"].update(change.get("fields", {}))
        items[name]["stock"] += change.get("by", 0)
        assert items[name]["stock"] == change.get("stock", items[name]["stock"])
    return top


def run(folder, *options, lines=(), **settings):
    command = [PROGRAM, "--state", folder, *options]
    return subprocess.run(command, input=b"".join(lines), capture_output=True, **settings)


def position(folder):
    answer = run(folder, "--position")
    assert answer.returncode == 0, answer
    return -1 if answer.stdout == b"none\n" else int(answer.stdout)


def load(seen, output):
    for line in output.splitlines(keepends=True):
        assert line.endswith(b"\n"), line
        seq = json.loads(line)["seq"]
        if seq == len(seen) + 1:
            seen.append(line)
        assert seen[seq - 1] == line


def check_speed_and_size(feed):
    started = time.monotonic()
    whole = run("whole", lines=feed, check=True)
    rate = len(feed) / (time.monotonic() - started)
    assert rate > 15000, rate
    assert os.path.getsize("whole/journal") < 30_000_000 < len(whole.stdout)

    output = whole.stdout.splitlines(keepends=True)
    again = run("whole", "--resend-after", str(len(output) - 100_000), check=True)
    assert again.stdout == b"".join(output[-100_000:])
    refused = run("whole", "--resend-after", "0")
    assert (refused.returncode, refused.stdout) == (2, b""), refused.stderr


# Each run that's killed has one of the lists of options.
def check_kills(feed, options):
    # The first run stops because it can't save.
    seen = []
    limit = lambda: resource.setrlimit(resource.RLIMIT_FSIZE, (500_000, 500_000))
    cramped = run("killed", lines=feed, preexec_fn=limit)
    assert cramped.returncode == 2 and b"line" not in cramped.stderr, cramped.stderr
    load(seen, cramped.stdout)

    # The others are killed as they start, as they recover, or while they wait for a slow reader.
    for _ in range(30):
        before = position("killed")
        with open("rest", "wb") as rest:
            rest.writelines(feed[max(before + 1 - rng.choice([0, 500]), 0):])
        command = [PROGRAM, "--state", "killed", *rng.choice(options), "rest"]
        with subprocess.Popen(command, stdout=subprocess.PIPE) as child:
            output = child.stdout.read(rng.choice([0, 1000, 100_000, 2_000_000]))
            if rng.randrange(2):
                assert position("killed") >= before
            time.sleep(rng.choice([0, 0.005, 0.05]))
            child.kill()
            load(seen, output + child.stdout.read())

    load(seen, run("killed", lines=feed[position("killed") + 1:], check=True).stdout)
    assert catalog(seen) == catalog(feed)
    assert os.listdir("killed") == ["journal"]
    shutil.rmtree("killed")


feed = sale(600_000)
check_speed_and_size(feed)
check_kills(feed[:300_000], [[]])
check_kills(feed[:300_000], [[], ["--quiet", "0s"], ["--quiet", "50ms"], ["--quiet", "500ms"]])
