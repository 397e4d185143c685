# Reviews

## 2027-01-08, of commit 70a4c0e
One bug, which needs a very large pending file. No wrong verdict, lost data or panic was seen.

### Bug: one impact or preview of a large new pending file keeps checks waiting, and loses some
**Input.** Start the server on the files in example/, but with this as `--pending`:

```python
json.dump({"filters": [
    {"id": "F", "prefix": f"{(i >> 16) + 1}.{(i >> 8) & 255}.{i & 255}.0/24",
     "expires": "2099-01-01T00:00:00Z", "comment": "contract ended"}
    for i in range(1_000_000)]}, open("pending.json", "w"))
```

Send one `impact q`, and 0.2 s later `check q 192.0.2.0/24 1`.

**The right answer.** The check is answered at once. Rule 12 of NOTES.md says that no `impact` keeps
my checks waiting, and README.md says so of previews too. Nothing limits the number of exceptions,
and test/crowds.py installs 100,000.

**What it did.** The check took 1.06 s. It happens on the first impact or preview of each new version
of the file, and not on later ones. With a steady 5,000 checks a second, some got no reply at all:

| Filters | Slowest check, and checks lost: during one impact | one preview | installing that file |
|-|-|-|-|
| 2,000 | 1 ms, 0 | 1 ms, 0 | 2 ms, 0 |
| 20,000 | 19 ms, 0 | 20 ms, 0 | 5 ms, 0 |
| 100,000 | 114 ms, 321 | 131 ms, 400 | 1 ms, 0 |
| 1,000,000 | 1.5 s, 7,449 | 1.6 s, 7,515 | 26 ms, 0 |

### Known gaps that could hurt, for the owner to decide
Each was seen, and each is as README.md or NOTES.md allows.
- **A long comment can hide the filter that made a route invalid.** Give NOC-41 of
  example/pending.json a comment of 700 bytes. `preview q 192.0.2.0/24 64501` is `invalid` under
  `pending`, but doesn't name NOC-41, since that record is one of the `others` and is omitted. The
  `others` of `current` go too, though the reply has only about 350 of its 1,232 bytes. In a check,
  900 bytes do the same. No request can then get the filter's id. Should such a comment be cut too?
- **An impact on a stale table looks like any other.** With a damaged routes file, it answers from
  the last good one, and only `status` and the log say so. A newer route could break unlisted.
- **An export that has wholly expired is `ok`.** A hijack that was `invalid` is then `unknown`, and
  only `authorizationsExpired` shows why.
- **A change in place that keeps a file's size and time is missed.** Changing a filter's `asn` from
  64500 to 64501 that way left the old verdicts, with `exceptionsState` still `ok`.
- **Checks of a crowded route hold up other checks.** With 100,000 authorizations for one block, a
  burst of 200 checks of it kept a check of another route waiting for a second.
- **Nested blocks make impacts slow,** which the ticket accepts. A million routes under 48 nested
  blocks took 1.6 s with one authorization in each, and 18 s with 40. Other impacts were `busy`
  meanwhile, while `status` and reloads went on.

### What else was tried, and was right
- 560,000 checks and previews and 67,000 pages of impacts, against an independent model, while
  entries expired and the pending file changed. They had /0 to /128, AS0, ties, shared ids, 64-byte
  IDs, and comments with escapes and emoji, of which 4,400 were cut.
- Empty, oversized and malformed datagrams, odd prefixes and AS numbers, and forged tokens. A token
  after a restart, after a comment's edit, and after the list changed.
- Files with repeated members, a byte-order mark, half a surrogate pair, deep nesting, leap seconds
  and offsets. An export's `"asn":64500.0` is refused, as the dotted form, though its `maxLength` and
  `expires` may have a point.
- An exceptions file that was cut short, removed and put back, swapped through a link, or replaced
  by a pipe, a folder or a device. A pending file that hung. SIGHUP during the first load.
- A million authorizations and routes: a first page took 1.1 s. Floods of 5,000 impacts or previews
  a second, of a pending file that stayed the same, kept no check waiting over 10 ms.

A sender outside loopback wasn't tried.
