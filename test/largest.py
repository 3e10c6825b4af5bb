#!/usr/bin/env python3
"""Sends the largest shaders through the built server, and checks each plan against the rules."""
import itertools
import json
import os
import random
import subprocess
import time
import urllib.error
import urllib.request
from concurrent.futures import ThreadPoolExecutor

TOKEN = "the-admin-token-for-this-script"
STAGES = ["object", "corner", "pixel"]
FRAME = {"object": 10**3, "corner": 10**6, "pixel": 10**9}
DENSE_MESH = {"object": 10**3, "corner": 10**9, "pixel": 10**8}
OPERATIONS = {
    "add": {"arity": 2, "cost": 999_983, "blend": "safe", "width": "widest"},
    "mul": {"arity": 2, "cost": 1_000_000, "blend": "safe_if_one_varies", "width": 2},
    "sin": {"arity": 1, "cost": 700_001, "blend": "unsafe", "width": 1},
    "sum": {"arity": 8, "cost": 500_009, "blend": "safe", "width": 3},
    "sample": {"arity": 8, "cost": 1_000_000, "blend": "unsafe", "earliest": "pixel"},
}
WIDTHS = [1, 2, 3, 4, 1, 2, 3, 9, 16]
for width in range(1, 17):
    OPERATIONS[f"spread{width}"] = {"arity": 2, "cost": 60_000 * width + width**3, "blend": "safe", "width": width}


def call(method, path, body=None):
    headers = {"authorization": f"Bearer {TOKEN}", "content-type": "application/json"}
    data = None if body is None else json.dumps(body).encode()
    began = time.monotonic()
    try:
        reply = urllib.request.urlopen(urllib.request.Request(os.environ["URL"] + path, data, headers, method=method))
    except urllib.error.HTTPError as refusal:
        reply = refusal
    text = reply.read()
    if time.monotonic() - began > 0.3:
        print(f"{method} {path}: {reply.status}, {len(text)} bytes in {time.monotonic() - began:.1f} s", flush=True)
    return reply.status, json.loads(text or "null")


def add(path, body):
    status, reply = call("POST", path, body)
    assert status == 201, reply
    return reply["id"]


def name(number):
    return f"n{number}".ljust(40, "_")


def tangle(seed, size, input_count, operations, stages=("object", "corner")):
    """A shader whose nodes read from anywhere before them, and are nearly all needed."""
    rng = random.Random(seed)
    inputs = [{"name": name(at), "stage": stages[at % len(stages)]} for at in range(input_count)]
    unread, nodes = [each["name"] for each in inputs], []
    for at in range(input_count, input_count + size):
        operation = rng.choice(operations)
        reads = [name(rng.randrange(at)) for _ in range(OPERATIONS[operation]["arity"])]
        if len(unread) >= size + input_count - at:
            operation, reads = "sum", (unread + [name(0)] * 8)[:8]
        unread = [each for each in unread if each not in reads] + [name(at)]
        nodes.append({"name": name(at), "operation": operation, "inputs": reads})
    outputs = [{"name": name(at), "from": each} for at, each in enumerate(unread[-32:])]
    return {"name": "tangle", "inputs": inputs, "nodes": nodes, "outputs": outputs}


def wide():
    """Thousands of values that are all waiting to be read at once, which is the slowest to search."""
    inputs = [{"name": f"i{at}", "stage": "object"} for at in range(128)]
    leaves = [
        {"name": f"a{at}", "operation": ["add", "mul"][at % 2], "inputs": [f"i{at % 128}", f"i{at // 128}"]}
        for at in range(1500)
    ]
    sums = []
    for order in (leaves, leaves[::-1]):
        for at in range(0, len(order), 7):
            last = sums[-1]["name"] if sums else "i0"
            reads = [last] + [each["name"] for each in order[at : at + 7]] + ["i0"] * 7
            sums.append({"name": f"s{len(sums)}", "operation": "sum", "inputs": reads[:8]})
    outputs = [{"name": "color", "from": sums[-1]["name"]}]
    return {"name": "wide", "inputs": inputs, "nodes": leaves + sums, "outputs": outputs}


def mostly_fixed():
    """Few nodes can move, so the search can afford many candidates, and each of them is large."""
    inputs = [{"name": f"i{at}", "stage": "object"} for at in range(16)]
    nodes = [{"name": f"a{at}", "operation": "add", "inputs": [f"i{at}"] * 2} for at in range(16)]
    for half in (0, 8):
        nodes.append({"name": f"s{half}", "operation": "sum", "inputs": [f"a{half + at}" for at in range(8)]})
    nodes.append({"name": "t0", "operation": "add", "inputs": ["s0", "s8"]})
    for at in range(1, 1980):
        nodes.append({"name": f"t{at}", "operation": "sample", "inputs": [f"t{at - 1}"] * 8})
    outputs = [{"name": f"o{at}", "from": f"a{at}"} for at in range(16)] + [{"name": "color", "from": "t1979"}]
    return {"name": "fixed", "inputs": inputs, "nodes": nodes, "outputs": outputs}


def nested():
    """The longest names and the most dependencies, 16 groups deep."""
    inner = tangle(1, 1984, 32, ["sum"])
    parameters = [each["name"] for each in inner["inputs"]]
    group = add("/groups", {**inner, "inputs": parameters})
    outputs = [{"name": each["name"], "from": f"{name(99)}.{each['name']}"} for each in inner["outputs"]]
    for _ in range(15):
        use = {"name": name(99), "group": group, "inputs": parameters}
        group = add("/groups", {"name": "wrapper", "inputs": parameters, "nodes": [use], "outputs": outputs})
    assert call("GET", f"/groups/{group}")[0] == 200
    return {**inner, "nodes": [{"name": name(99), "group": group, "inputs": parameters}], "outputs": outputs}


def many_groups():
    """A chain of 1,000 different groups, each of which has to be read."""
    group = {
        "name": "twice",
        "inputs": ["x"],
        "nodes": [{"name": "y", "operation": "add", "inputs": ["x", "x"]}],
        "outputs": [{"name": "y", "from": "y"}],
    }
    nodes = [
        {"name": f"n{at}", "group": add("/groups", group), "inputs": [f"n{at - 1}.y" if at else "uv"]}
        for at in range(1000)
    ]
    inputs, outputs = [{"name": "uv", "stage": "corner"}], [{"name": "color", "from": "n999.y"}]
    return {"name": "chain", "inputs": inputs, "nodes": nodes, "outputs": outputs}


def two_stages():
    """One large group that's used at the corners and at pixels, so that many nodes have a twin."""
    inner = tangle(6, 999, 16, ["add", "add", "mul", "sin"], ["object"] * 7 + ["corner"])
    parameters = [each["name"] for each in inner["inputs"]]
    group = add("/groups", {**inner, "inputs": parameters, "outputs": inner["outputs"][-16:]})
    nodes = [{"name": stage, "group": group, "inputs": parameters, "stage": stage} for stage in STAGES[1:]]
    results = [f"{node['name']}.{each['name']}" for node in nodes for each in inner["outputs"][-16:]]
    return {**inner, "nodes": nodes, "outputs": [{"name": name(at), "from": each} for at, each in enumerate(results)]}


def all_twins():
    """Over a thousand sums that are all one calculation if they're placed per object."""
    waves = [{"name": stage, "operation": "sin", "inputs": ["time"], "stage": stage} for stage in STAGES]
    choices = list(itertools.product(STAGES, repeat=8))[::4]
    sums = [{"name": f"s{at}", "operation": "sum", "inputs": list(reads)} for at, reads in enumerate(choices)]
    samples = []
    for at in range(0, len(sums), 7):
        reads = [samples[-1]["name"] if samples else "time"] + [each["name"] for each in sums[at : at + 7]]
        samples.append({"name": f"t{at}", "operation": "sample", "inputs": (reads + ["time"] * 7)[:8]})
    inputs, outputs = [{"name": "time", "stage": "object"}], [{"name": "color", "from": samples[-1]["name"]}]
    return {"name": "twins", "inputs": inputs, "nodes": waves + sums + samples, "outputs": outputs}


def independent(size):
    """Values of every width that could each go in either kind of slot, so few plans beat another."""
    rng = random.Random(size)
    inputs = [{"name": f"i{at}", "stage": "object"} for at in range(48)]
    terms = [
        {"name": f"a{at}", "operation": f"spread{rng.choice(WIDTHS)}", "inputs": [f"i{at % 48}", f"i{at // 48}"]}
        for at in range(size)
    ]
    values, samples = [each["name"] for each in inputs + terms], []
    for at in range(2000 - size):
        reads = [f"t{at - 1}" if at else "i0"] + values[7 * at : 7 * at + 7] + ["i0"] * 7
        samples.append({"name": f"t{at}", "operation": "sample", "inputs": reads[:8]})
    outputs = [{"name": "color", "from": samples[-1]["name"]}]
    return {"name": "independent", "inputs": inputs, "nodes": terms + samples, "outputs": outputs}


def written_twice():
    """The same calculations at the corners and at pixels, outside any group, so their widths can differ."""
    inner = tangle(7, 1000, 16, ["add", "add", "mul", "sin"], ["object"] * 7 + ["corner"])
    own = {node["name"] for node in inner["nodes"]}
    nodes, outputs = [], []
    for stage in STAGES[1:]:
        rename = lambda each: stage[0] + each[1:] if each in own else each
        for node in inner["nodes"]:
            reads = [rename(each) for each in node["inputs"]]
            nodes.append({**node, "name": rename(node["name"]), "inputs": reads, "stage": stage})
        outputs += [rename(each["from"]) for each in inner["outputs"][-16:]]
    return {**inner, "nodes": nodes, "outputs": [{"name": name(at), "from": each} for at, each in enumerate(outputs)]}


def layered():
    """Layers that each feed three outputs, and share a few inputs, so their nodes are put in a new order."""
    inputs = [{"name": f"i{at}", "stage": "object"} for at in range(128)]
    nodes = []
    for layer in range(122):
        own, shared = f"i{layer + 6}", f"i{layer % 6}"
        for part in range(3):
            first, value = f"a{layer}_{part}", f"b{layer}_{part}"
            nodes.append({"name": first, "operation": "mul", "inputs": [f"b{layer}_{part - 1}" if part else shared, own]})
            nodes.append({"name": f"c{layer}_{part}", "operation": "sin", "inputs": [first]})
            nodes.append({"name": f"d{layer}_{part}", "operation": "sin", "inputs": [f"c{layer}_{part}"]})
            nodes.append({"name": value, "operation": "add", "inputs": [f"d{layer}_{part}", own]})
            last = f"t{layer - 1}_{part}" if layer else value
            nodes.append({"name": f"t{layer}_{part}", "operation": "sample", "inputs": [last] + [value] * 7})
    outputs = [{"name": f"o{part}", "from": f"t121_{part}"} for part in range(3)]
    return {"name": "layered", "inputs": inputs, "nodes": nodes, "outputs": outputs}


def with_widths(shader):
    """Each node gives a width of its own."""
    rng = random.Random(1)
    return {**shader, "nodes": [{**node, "width": rng.choice(WIDTHS)} for node in shader["nodes"]]}


def check_layout(slots, limit, values):
    """Marks off the numbers that each value takes, widest first, in the first place that has room."""
    taken, layout = set(), {}
    for node in sorted(values, key=lambda node: (-node["width"], node["id"])):
        size = node["width"] if node["width"] <= 4 else -(-node["width"] // 4) * 4
        start = next(at for at in itertools.count() if at not in taken and (at % 4 == 0 or at % 4 + size <= 4))
        assert taken.isdisjoint(range(start, start + size))
        taken.update(range(start, start + size))
        layout[node["id"]] = {"id": node["id"], "slot": start // 4, "offset": start % 4, "width": node["width"]}
    used = len({at // 4 for at in taken})
    assert slots == {"limit": limit, "used": used, "layout": [layout[at] for at in sorted(layout)]} and used <= limit


def check_plan(shader_id, outputs, limit, runs):
    """The limit is a number of slots in all, or a pair of corner slots and object slots."""
    query = f"slot_limit={limit}&" if isinstance(limit, int) else "corner_slots=%d&object_slots=%d&" % limit
    query += "&".join(f"{stage}s={runs[stage]}" for stage in STAGES)
    status, plan = call("GET", f"/shaders/{shader_id}/plan?{query}")
    assert status == 200, plan
    nodes = plan["nodes"]
    # Nodes that apply one operation to the same values in one stage are worked out by the first.
    firsts, seen = [], {}
    for node in nodes:
        work = (node.get("operation", node["id"]), node["placed"], *(firsts[at] for at in node["inputs"]))
        firsts.append(seen.setdefault(work, node["id"]))
    assert firsts == [node.get("same_as", node["id"]) for node in nodes]

    passed = {firsts[each["node"]] for each in outputs if nodes[each["node"]]["placed"] != "pixel"}
    savings = 0
    for node in nodes:
        read = [nodes[at]["placed"] for at in node["inputs"]]
        assert all(STAGES.index(stage) <= STAGES.index(node["placed"]) for stage in read)
        passed |= {firsts[at] for at in node["inputs"] if nodes[at]["placed"] != node["placed"]}
        if "operation" not in node:
            assert node["placed"] == node["written"]
            continue
        operation = OPERATIONS[node["operation"]]
        savings += operation["cost"] * (runs[node["written"]] - (0 if "same_as" in node else runs[node["placed"]]))
        if node["placed"] == "corner" != node["written"] and operation["blend"] != "safe":
            assert operation["blend"] == "safe_if_one_varies" and read.count("corner") <= 1
    assert sorted(passed) == plan["passed"]
    assert savings == plan["savings"] > 0
    if isinstance(limit, int):
        assert len(passed) <= limit
        return
    widest = {}
    for first, node in zip(firsts, nodes):
        widest[first] = max(widest.get(first, 0), node["width"])
    for stage, most in zip(["corner", "object"], limit):
        values = [{"id": at, "width": widest[at]} for at in passed if nodes[at]["placed"] == stage]
        check_layout(plan[f"{stage}_slots"], most, values)


def check_shader(shader, limits, runs=FRAME):
    shader["inputs"] = [{**each, "width": width} for each, width in zip(shader["inputs"], itertools.cycle(WIDTHS))]
    shader_id = add("/shaders", shader)
    assert call("GET", f"/shaders/{shader_id}") == (200, shader)
    status, trace = call("GET", f"/shaders/{shader_id}/trace")
    assert status == 200 and len(trace["nodes"]) > 1000, trace
    given = {node["name"]: node["width"] for node in shader["nodes"] if "width" in node}
    for node in trace["nodes"]:
        if node["names"][0] in given:
            assert node["width"] == max(given[each] for each in node["names"])
    with ThreadPoolExecutor() as pool:
        list(pool.map(lambda limit: check_plan(shader_id, trace["outputs"], limit, runs), limits))


def wait_until_ready():
    for _ in range(600):
        try:
            return urllib.request.urlopen(os.environ["URL"] + "/healthz")
        except OSError:
            time.sleep(0.1)
    raise SystemExit("the server didn't start")


with open("server.log", "w") as log:
    server = subprocess.Popen([os.environ["PROGRAM"]], env={**os.environ, "ADMIN_TOKEN": TOKEN}, stderr=log)
try:
    wait_until_ready()
    for operation, declaration in OPERATIONS.items():
        assert call("PUT", f"/operations/{operation}", declaration)[0] == 204

    check_shader(tangle(2, 2000, 8, ["add", "add", "mul", "sin"]), [16, 32, 256, (12, 12)])
    check_shader(tangle(3, 2000, 128, ["sum"] * 99 + ["sample"]), [200, 256, (120, 140)])
    check_shader(tangle(4, 2000, 128, ["add"] * 9 + ["sample"], ["object"]), [256, 600, (30, 240)])
    check_shader(wide(), [200, 1500, (30, 240)], DENSE_MESH)
    check_shader(mostly_fixed(), [100, (8, 40)], DENSE_MESH)
    check_shader(nested(), [32, (40, 40)])
    check_shader(many_groups(), [1, (1, 0)])
    check_shader(two_stages(), [48, 100, (36, 72)])
    check_shader(all_twins(), [2, 50, (5, 5)], DENSE_MESH)
    check_shader(independent(124), [(60, 120)])
    check_shader(independent(1700), [(8, 256), (600, 700)])
    check_shader(layered(), [160, 250, (16, 250)])
    check_shader(with_widths(tangle(3, 2000, 128, ["sum"] * 99 + ["sample"])), [(120, 140)])
    check_shader(with_widths(written_twice()), [48, (72, 72)])
    check_shader(with_widths(all_twins()), [(5, 5)], DENSE_MESH)

    assert call("POST", "/shaders", tangle(5, 2001, 8, ["add"]))[0] == 400
finally:
    server.terminate()
    server.wait()
