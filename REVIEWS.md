# Reviews
Each is of the commit that it names. The three bugs below have since been fixed, as have the gaps of
the hidden filter and the missed file. The other gaps stand.

## 2027-01-08, of commit 70a4c0e
One bug, which needs a very large pending file. No wrong verdict, lost data or panic was seen.

### Bug: one impact or preview of a large new pending file keeps checks waiting, and loses some
**Input.** Start the server on the files in example/, but with this as `--pending`:

```python
json.dump({"filters": [
    {"id": "F", "prefix": f"{(i >> 16) + 1}.{(i >> 8) & 255}.{i & 255}.0/24",
     "expires": "2099-01-01T00:00:00Z", "comment": "contract ended"}
    for i in range(1_000_000)]}, open("pending.json", "w"))
```

Send one `impact q`, and 0.2 s later `check q 192.0.2.0/24 1`.

**The right answer.** The check is answered at once. Rule 12 of NOTES.md says that no `impact` keeps
my checks waiting, and README.md says so of previews too. Nothing limits the number of exceptions,
and test/crowds.py installs 100,000.

**What it did.** The check took 1.06 s. It happens on the first impact or preview of each new version
of the file, and not on later ones. With a steady 5,000 checks a second, some got no reply at all:

| Filters | Slowest check, and checks lost: during one impact | one preview | installing that file |
|-|-|-|-|
| 2,000 | 1 ms, 0 | 1 ms, 0 | 2 ms, 0 |
| 20,000 | 19 ms, 0 | 20 ms, 0 | 5 ms, 0 |
| 100,000 | 114 ms, 321 | 131 ms, 400 | 1 ms, 0 |
| 1,000,000 | 1.5 s, 7,449 | 1.6 s, 7,515 | 26 ms, 0 |

### Known gaps that could hurt, for the owner to decide
Each was seen, and each is as README.md or NOTES.md allows.
- **A long comment can hide the filter that made a route invalid.** Give NOC-41 of
  example/pending.json a comment of 700 bytes. `preview q 192.0.2.0/24 64501` is `invalid` under
  `pending`, but doesn't name NOC-41, since that record is one of the `others` and is omitted. The
  `others` of `current` go too, though the reply has only about 350 of its 1,232 bytes. In a check,
  900 bytes do the same. No request can then get the filter's id. Should such a comment be cut too?
- **An impact on a stale table looks like any other.** With a damaged routes file, it answers from
  the last good one, and only `status` and the log say so. A newer route could break unlisted.
- **An export that has wholly expired is `ok`.** A hijack that was `invalid` is then `unknown`, and
  only `authorizationsExpired` shows why.
- **A change in place that keeps a file's size and time is missed.** Changing a filter's `asn` from
  64500 to 64501 that way left the old verdicts, with `exceptionsState` still `ok`.
- **Checks of a crowded route hold up other checks.** With 100,000 authorizations for one block, a
  burst of 200 checks of it kept a check of another route waiting for a second.
- **Nested blocks make impacts slow,** which the ticket accepts. A million routes under 48 nested
  blocks took 1.6 s with one authorization in each, and 18 s with 40. Other impacts were `busy`
  meanwhile, while `status` and reloads went on.

### What else was tried, and was right
- 560,000 checks and previews and 67,000 pages of impacts, against an independent model, while
  entries expired and the pending file changed. They had /0 to /128, AS0, ties, shared ids, 64-byte
  IDs, and comments with escapes and emoji, of which 4,400 were cut.
- Empty, oversized and malformed datagrams, odd prefixes and AS numbers, and forged tokens. A token
  after a restart, after a comment's edit, and after the list changed.
- Files with repeated members, a byte-order mark, half a surrogate pair, deep nesting, leap seconds
  and offsets. An export's `"asn":64500.0` is refused, as the dotted form, though its `maxLength` and
  `expires` may have a point.
- An exceptions file that was cut short, removed and put back, swapped through a link, or replaced
  by a pipe, a folder or a device. A pending file that hung. SIGHUP during the first load.
- A million authorizations and routes: a first page took 1.1 s. Floods of 5,000 impacts or previews
  a second, of a pending file that stayed the same, kept no check waiting over 10 ms.

A sender outside loopback wasn't tried.

## 2027-01-08, a second review, of commit fcd4bc5
Two bugs, both of speed, and both need unusually many filters. No panic or lost data was seen, and no
wrong verdict but in the gap below. The code is as it was for the first review, whose bug is still open.

### Bug: filters of whole origins slow every check, though they remove nothing
**Input.** Start the server on the files in example/, but with this as `--exceptions`. It filters
10,000 origins in the way that NOTES.md gives, and none of them has an authorization.

```python
json.dump({"filters": [
    {"id": "F", "prefix": prefix, "asn": 100_000 + i, "expires": "2099-01-01T00:00:00Z"}
    for i in range(10_000) for prefix in ["0.0.0.0/0", "::/0"]]}, open("exceptions.json", "w"))
```

Send `check q 198.51.100.0/24 1`, which no authorization covers, 5,000 times a second for 4 seconds.

**The right answer.** Each check is answered at once. README.md says that no crowd of filters keeps
checks waiting, and these have nothing to do with this route's origin or its evidence.

**What it did.** 16,634 of the 20,000 checks got no reply, and the rest waited about 0.3 s. Asked one
at a time, a million routes would take 22 minutes, against 40 seconds.

| Origins filtered | One check | Checks lost, of 20,000 |
|-|-|-|
| 1,000 | 0.15 ms | 0 |
| 2,000 | 0.25 ms | 1,505 |
| 10,000 | 1.35 ms | 16,634 |
| 10,000, with every filter expired in 2020 | 0.4 ms | 8,080 |
| 10,000, but only in 10.0.0.0/8 and 3fff::/20 | 0.04 ms | 0 |

### Bug: every impact of a very large pending file keeps checks waiting, and not just the first
**Input.** Use the first review's pending file of a million filters, with the other files of example/.
Send `impact q`, and wait for its reply. Touch no file, and send it again amid 5,000 checks a second.

**The right answer.** No check waits, by rule 12 of NOTES.md. And README.md says that once the list
is kept, a page takes under a millisecond.

**What it did.** Each later impact took about 0.36 s, kept checks waiting for up to 0.23 s, and lost
545 to 886 of them. At 100 impacts a second, over 40% of the checks were lost, while as many previews
lost none. With 100,000 filters, a page took 20 to 30 ms and checks waited up to 21 ms, but none was
lost. With 2,000 it doesn't show. The first review says that later impacts are spared, so a fix for
its bug should be timed on those too.

### A known gap that's wider than README.md says, for the owner to decide
**A file that's replaced, and not changed in place, can be missed too if it keeps its size and
time.** Install a filter of 192.0.2.0/24 for AS64501. Make a copy with 64500 instead, and give both
the same time, as a reproducible archive would. Put the copy in its place with `tar xf`, with
`install -p`, or by doing `cp -p` and `mv` twice within a second. Each time, the new file got the old
one's inode number. After 15 s, `check q 192.0.2.0/24 64500` was still `valid`, and
`exceptionsState` was `ok`. SIGHUP made it `invalid`. One `mv` alone was noticed. README.md warns only
of changes in place, and offers renaming as the cure.

### What else was tried, and was right
- Senders outside loopback, on the simulated network only: every verb, with `--allow` given twice, and
  as a /24, a /32, a bare address, `::/0` and an IPv4-mapped network.
- All four files behind a Kubernetes-style link, a swapped release link and links into other folders.
  Their folder swapped, removed and remade, or, for the pending file, made only after the start.
- One file as both export and routes, and one as both exceptions and pending. An export from a pipe,
  a slow pipe, a named pipe and standard input. A second server on the same port.
- Exceptions that were changed, emptied or removed while the server was starting, or mended after
  70 s of failing. After each of 20 random runs of edits, removals and SIGHUPs, all three files loaded.
- About 90 odd files: forms of times, prefixes and AS numbers, a document twice or inside a comment,
  an export as the pending file, UTF-16, and other validators' extra members and nested lookalikes.
- A million authorizations and routes, reloaded 20 times with an impact during each. Memory stayed
  level, and no check was lost or waited over 46 ms. SIGTERM during a load or an impact exited with 0.
- On one core, a reload and `status` weren't held up by an impact that took 33 s under nested blocks.
