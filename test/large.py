#!/usr/bin/env python3
# Runs the built program, $PROGRAM, on a fleet of 20,000 hosts, and checks that its three reports
# agree with the input and with each other, and that a full plan is quick and does what it says.
# An argument gives another number of hosts.
import collections, csv, io, os, random, subprocess, sys

host_count = int(sys.argv[1]) if len(sys.argv) > 1 else 20_000
rng = random.Random(1)
sizes = {f"{c}x{m}": (1 + c // 48, c, c * m, c * 10) for c in (1, 4, 16, 64) for m in (2048, 8192)}
cores_of, used_of, marked = {}, collections.Counter(), set()


def create(name, header):
    file = open(f"fleet/{name}.csv", "w")
    print(header, file=file)
    return file


os.makedirs("fleet", exist_ok=True)
with (
    create("hosts", "host,cluster,cores,memory_mib,disk_gib,reserve_percent") as hosts,
    create("guests", "guest,host,socket,cores,memory_mib,disk_gib") as guests,
    create("maintenance", "host,reason") as marks,
    create("sizes", "size,sockets,cores,memory_mib,disk_gib") as on_sale,
):
    for name, shape in sizes.items():
        print(name, *shape, sep=",", file=on_sale)
    for number in range(host_count):
        host, sockets = f"h{number}", rng.choice((1, 2, 4))
        cores_of[host] = 64 * sockets
        cores, memory = "+".join(["64"] * sockets), "+".join(["262144"] * sockets)
        reserve = rng.choice((0, 10, 25))
        print(host, f"c{number % (host_count // 100 or 1)}", cores, memory, 800 * sockets, reserve, sep=",", file=hosts)
        if number % 50 == 7:
            marked.add(host)
            print(host, "repair", sep=",", file=marks)
        for socket in range(sockets):
            for guest in range(rng.randrange(9)):
                cores, memory, disk = rng.randint(1, 8), rng.randint(1, 32768), rng.randint(0, 100)
                used_of[host] += cores
                name = f"{host}-{socket}-{guest}"
                print(name, host, socket, cores, memory, disk, sep=",", file=guests)

reasons = ["fragmentation", "memory", "disk", "policy"]
columns = ["machines", "total", "used", "reserved", "sellable", "stranded"] + reasons


def report(command, *options):
    arguments = [os.environ["PROGRAM"], command, "fleet", "--csv", *options]
    output = subprocess.run(arguments, check=True, stdout=subprocess.PIPE, text=True).stdout
    for row in csv.DictReader(io.StringIO(output)):
        yield row, {column: int(row[column]) for column in columns}


sums = collections.defaultdict(lambda: dict.fromkeys(columns, 0))
rows = 0
for row, n in report("hosts"):
    rows += 1
    assert min(n.values()) >= 0, row
    assert (n["total"], n["used"]) == (cores_of[row["host"]], used_of[row["host"]]), row
    assert n["used"] + n["reserved"] + n["sellable"] + n["stranded"] == n["total"], row
    assert sum(n[reason] for reason in reasons) == n["stranded"], row
    assert n["sellable"] == n["machines"] * sizes[row["size"]][1], row
    assert row["host"] not in marked or n["machines"] == 0, row
    for column in columns:
        sums[row["size"], row["cluster"]][column] += n[column]
        sums[row["size"]][column] += n[column]
assert rows == host_count * len(sizes)

ranked = collections.defaultdict(list)
for row, n in report("clusters"):
    assert n == sums.pop((row["size"], row["cluster"])), row
    ranked[row["size"]].append((-n["sellable"], row["cluster"]))
    assert int(row["rank"]) == len(ranked[row["size"]]), row
assert all(order == sorted(order) for order in ranked.values())

for row, n in report("sizes"):
    assert n == sums.pop(row["size"]) and n["machines"] > 0, row
assert not sums


def machines_by_host(size):
    return {row["host"]: n["machines"] for row, n in report("hosts", "--size", size)}


# A full plan, in clusters of 100. Processor time is used, since other scripts run beside this one.
size = "64x2048"
before = machines_by_host(size)
arguments = [os.environ["PROGRAM"], "moves", "fleet", "--size", size, "--csv"]
started = os.times().children_user
output = subprocess.run(arguments, check=True, stdout=subprocess.PIPE, text=True).stdout
seconds = os.times().children_user - started
assert seconds < 10 * max(1, host_count / 20_000), seconds

moves = list(csv.DictReader(io.StringIO(output)))
assert len({move["guest"] for move in moves}) == len(moves) > host_count
assert not any(move["from"] in marked or move["to"] in marked for move in moves)

# A limited plan has the full plan's steps, up to the one that holds the first move past the limit,
# and says how long that one is.
for most in (20, len(moves) // 2):
    limited = subprocess.run([*arguments, "--max-moves", str(most)], check=True, capture_output=True, text=True)
    expected = [move for move in moves[:most] if move["step"] != moves[most]["step"]]
    assert list(csv.DictReader(io.StringIO(limited.stdout))) == expected, most
    left_out = sum(move["step"] == moves[most]["step"] for move in moves)
    needs = "1 move" if left_out == 1 else f"{left_out} moves"
    assert limited.stderr == f"stranded: --max-moves ended the plan: the next step needs {needs}\n", most

with open("fleet/guests.csv") as file:
    header, *lines = file.read().splitlines()
cells_of = {line.split(",")[0]: line.split(",") for line in lines}

for done in (moves[: len(moves) // 2], moves):
    for move in done:
        cells_of[move["guest"]][1:3] = move["to"], move["socket"]
    with create("guests", header) as guests:
        guests.writelines(",".join(cells) + "\n" for cells in cells_of.values())
    after = machines_by_host(size)
    assert sum(after.values()) == int(done[-1]["machines"]), done[-1]
    assert all(after[host] >= before[host] for host in before)
