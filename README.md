# Route Origin Verdicts

This UDP server tells you whether a network is authorized to announce an IPv4 or IPv6 block (RFC
6811), so that all of a provider's tools judge routes the same way. It takes the authorizations that
an RPKI validator has verified, applies your own expiring exceptions, and answers `valid`, `invalid`
or `unknown`, with evidence. It can also show what a change to those exceptions would do before you
install it.

## Checking a route
Build the server, and start it on the example's authorizations:

    stet build
    tmp/main --listen 127.0.0.1:8323 --authorizations example/roas.json

Then ask, from bash in another terminal, whether AS64500 may announce 2001:db8:7::/48:

    exec 3<>/dev/udp/127.0.0.1/8323
    echo 'check q1 2001:db8:7::/48 AS64500' >&3; head -n 1 <&3

Each reply is one line, which is spread out here:

```json
{"id":"q1","prefix":"2001:db8:7::/48","asn":"AS64500",
 "current":{"verdict":"valid",
  "deciding":{"prefix":"2001:db8::/32","asn":"AS64500","maxLength":48,"finding":"matches"},
  "others":[],"omitted":0}}
```

The route is `valid` because an authorization matches it, and `deciding` shows which. From another
origin it would be `invalid`, since that authorization covers it and none matches. A route that
nothing covers is `unknown`.

## Trying a change before you install it
Stop the server with Ctrl-C, and start it with its three optional files. They are the exceptions in
force, a pending file that would replace them, and your routing table.

    tmp/main --listen 127.0.0.1:8323 --authorizations example/roas.json \
      --exceptions example/exceptions.json --pending example/pending.json \
      --routes example/routes.json

A *preview* gives one route's verdict as it is now, and as it would be under the pending file:

    echo 'preview q2 2001:db8:7::/48 AS64510' >&3; head -n 1 <&3

```json
{"id":"q2","prefix":"2001:db8:7::/48","asn":"AS64510",
 "current":{"verdict":"invalid",
  "deciding":{"prefix":"2001:db8::/32","asn":"AS64500","maxLength":48,"finding":"other_origin"},
  "others":[],"omitted":0},
 "pending":{"verdict":"valid",
  "deciding":{"prefix":"2001:db8:7::/48","asn":"AS64510","maxLength":48,"finding":"matches",
   "assertedBy":{"id":"NOC-42","expires":"2099-01-01T00:00:00.000Z",
    "comment":"until the customer's ROA is published"}},
  "others":[{"prefix":"2001:db8::/32","asn":"AS64500","maxLength":48,"finding":"other_origin"}],
  "omitted":0}}
```

An *impact* lists every route in the table whose verdict would change:

    echo 'impact q3' >&3; head -n 1 <&3

```json
{"id":"q3","routes":3,"toInvalid":1,"toUnknown":0,"toValid":1,"changes":[
 {"prefix":"192.0.2.0/24","asn":"AS64501","current":"valid","pending":"invalid"},
 {"prefix":"2001:db8:7::/48","asn":"AS64510","current":"invalid","pending":"valid"}]}
```

To install the change, rename the pending file over the exceptions file.

## Who may ask
Only loopback addresses are answered until you add `--allow NETWORK` for each network that your
tools are on. This machine's other addresses need it too. **Keep those networks narrow.** Queries
aren't authenticated, and a forged one can aim a much larger reply at any allowed address.

**Anyone who may ask can read the exceptions' comments,** both installed and pending, and replies
aren't encrypted. Keep secrets out of them, and look over the ones that you already have.

## Protocol
Each request is one datagram of words, and each reply is one datagram of JSON. Requests change
nothing, so if no reply comes, ask again.

| Request | Reply |
|-|-|
| `check ID PREFIX ASN` | The answer, under `current` |
| `preview ID PREFIX ASN` | That, and under `pending` the answer if the pending file replaced the exceptions |
| `impact ID` | The first page of the routes whose verdicts the pending file would change |
| `impact ID TOKEN` | The page that follows the one whose `next` was TOKEN |
| `status ID` | How many records are loaded, and whether each file is loading |

You choose the ID, and the reply repeats it. It's 1 to 64 letters, digits, dots, dashes or
underscores. A datagram that doesn't begin with a verb and an ID gets no reply. A request that can't
be served gets a `message` and an `error`: `bad_arguments`, `bad_prefix`, `bad_asn`,
`no_routes_file`, `no_pending_file`, `bad_pending_file`, `busy` or `bad_token`. Previews and impacts
take turns, so if one is `busy`, ask again.

### Evidence
The evidence is the authorizations that cover the route. Each one's `finding` is `matches`,
`too_long` or `other_origin`. One with `assertedBy` is local, and one with `filteredBy` didn't
count. `deciding` is a match for a valid route, and the nearest miss for an invalid one. An unknown
route has one only if filters removed all that covered it. `others` has as many of the rest as fit,
and `omitted` counts those that didn't.

`assertedBy` and `filteredBy` have the exception's `id`, its `expires` and its `comment`, unless
that's missing, null or empty. Comments take room from `others`. If the deciding records and the
first of each answer's `others` don't fit with theirs whole, those are cut and end in `…`. So the
filter that removed an invalid route's best match is named, unless a preview has no room for it even
then, which takes very long ids.

### Impacts
Each page comes from one version of each file and one moment. `routes` counts the table's distinct
routes, and the other three numbers count all of the changes by their pending verdict. A change of
evidence alone isn't a change. Changes are ordered by pending verdict: `invalid`, `unknown`,
`valid`. Then IPv4 comes before IPv6, then the lower address, the shorter prefix and the lower
origin. A page has as many as fit, and a token in `next` if more follow.

A token works under any ID and any number of times, for as long as the whole list is the same,
whatever reloads or expires. Otherwise it's refused as `bad_token`, and you start again.

### Status
A status counts every entry, expired or not, in `authorizations`, `filters` and `assertions`.
`authorizationsExpired` counts the authorizations that have expired by now. `authorizationsLoaded`
and `exceptionsLoaded` say when each file was last loaded, and `authorizationsState` and
`exceptionsState` are each one of these. The pending file affects neither. With `--routes`, there
are also `routes`, `routesLoaded` and `routesState`.

| State | Meaning |
|-|-|
| `stalled` | Looking at or reading the file has been waiting on its disk for over 5 seconds. |
| `failed` | Otherwise, a reload has failed, and no good version has been put to use since. |
| `ok` | Anything else, as when there's no `--exceptions`. |

## Files
**Authorizations** are a `roas` list as RPKI validators export it, like
[example/roas.json](example/roas.json). An entry may have an `expires`, in whole seconds since 1970
UTC, from 0 to 253402300799. From that moment on, with no reload, checks and previews treat the
entry as if it weren't in the file, even if another repeats it. Other members are ignored. An
export with no entries is a bad file, but one whose entries have all expired is good.

**Exceptions,** installed or pending, look like [example/pending.json](example/pending.json). Each
needs an `id`, a `prefix` and an `expires` time, which can't be after the year 9999 in UTC. It may
have a `comment` of any length, and unknown members are refused. As in SLURM (RFC 8416), a *filter*
removes the published authorizations for its prefix and anything inside it, or only those of its
`asn`. An *assertion* adds an authorization, which no filter removes.

**Routes** look like [example/routes.json](example/routes.json). Each needs a `prefix` and an `asn`,
written as in the export, and other members are ignored. Write a route that has no single origin as
AS0, which nothing matches. A route that's listed twice counts once, and a file with none is bad.

One bad entry spoils its file. The server won't start on bad authorizations, exceptions or routes.
It reloads them within seconds of a change, or on SIGHUP, and if that fails it logs why and keeps
the last good version. It also reads each one every 15 seconds, so a change that keeps the file's
size and time, as `tar xf` or `cp -p` may, is noticed within a minute. Renaming a new file over the
old is still best, since it can't be read half written. The pending file is read afresh for every
preview and impact.

If a file's disk hangs, checks are still answered from the last good version. Each stall is logged
once, and nothing is abandoned: the file loads when the disk answers.

## Limits
### What's easy to miss
- **A stale routes file gives impacts that look like any other.** If the file is damaged, an impact
  answers from the last good one, so a newer route could break without being listed. Only
  `routesState` and the failed reload in the log show that.
- **An export that has wholly expired is still `ok`,** and nothing is logged. Routes are then
  `unknown` unless an assertion covers them, even a hijack that was `invalid`. So watch
  `authorizationsExpired`.

### What can keep checks waiting
Checks have a thread of their own, so they don't wait for previews, impacts or reloads to be worked
out. These cases remain:
- A burst of checks of a crowded route holds up other checks. With 100,000 authorizations for one
  block, 200 checks of it kept another check waiting for a second.
- A large enough flood overfills the socket. At 20,000 previews a second of a new file of a million
  filters, about 0.3% of checks were lost.
- A check that's the last to use a very large file as it's replaced has to free it, which could hold
  up others for about 0.1 seconds. That has never been seen.

### Sizes and times
No request or reply is over 1,232 bytes. That usually leaves room for about 870 bytes of comment in
a check, and 280 in each half of a preview.

| With | It takes about |
|-|-|
| A million authorizations | a second to load, and 250 MB, or 540 MB during a reload |
| A million routes as well | a second to work out an impact, and 130 MB more if they would all change |
| A million filters | 450 MB more |
| A million pending filters | 2 seconds for the first preview or impact of each version, and 0.3 for each page |

An impact's list is kept until a file or the list changes, so a later page usually takes under a
millisecond. The target of 10 seconds for a first page is for an ordinary table, and one under
dozens of nested blocks may take longer. A million routes under 48 nested blocks took 1.6 seconds
with one authorization in each block, and 18 with 40. Other impacts are `busy` meanwhile.

## What is proved, and what is only tested
In short, **the verdicts are proved.** Every verdict that's sent keeps the rules of RFC 6811 and of
the exceptions, and a valid or invalid one comes with a record that bears it out. A preview gives
the verdict that installing the file would give. An impact's list has just the routes that would
change. A file is loaded whole or not at all, and only allowed senders are answered.

**Timing and most details are only tested.** That includes noticing that a file has changed, coping
with a hung disk, keeping checks from waiting, and answering a good preview or impact instead of
calling it `busy`. It also includes the order of the evidence, what `status` says, that an impact
goes by the latest installed files, and that a token is refused once its list has changed.

### Running the proofs and the tests
| Command | What it does |
|-|-|
| `stet prove --thorough` | It proves the claims, which takes about three minutes the first time. |
| `stet test` | It runs the tests, many of which run the real server on a simulated network, disk and clock. |
| `stet test --thorough --scripts` | It runs them on more inputs, and then runs the scripts in test/, in about two minutes. |
| `stet build && test/crowds.py` | It runs one script by hand, in a temporary folder. Set `PROGRAM` to try another build. |

The scripts need Python 3, and run the built server for real:

| Script | What it gives the server |
|-|-|
| full_size.py | A million authorizations, and bursts of 100 statuses ahead of a check |
| large_impacts.py | Impacts on a million routes and as many authorizations, while entries expire |
| crowds.py | 100,000 authorizations and filters that all cover one route, and a 10 MB comment |
| large_pending.py | Steady checks, while it previews and installs a million filters |
| wide_filters.py | Steady checks, under filters of 10,000 whole origins and other crowds of filters |
| special_files.py | Pipes and devices as the pending file |
| piped_export.py | A pipe as the export |
| hung_disk.py | An export that hangs, which needs Linux |
| unseen_changes.py | Files that change but keep their sizes and times |

The steady checks come at 5,000 a second. In large_pending.py, they also run beside 100 impacts a
second, and beside 8,000 previews a second. A case passes if no check is lost or waits over 0.1
seconds. It gets up to five tries, since the scripts share a machine. No higher steady rate of
checks is tested.

### The details
**Proved of each reply that's sent** (src/promises.stet), for any datagram, files and time:
- A request from a loopback address or an allowed network gets one reply, which goes to its sender
  and repeats its ID. Nothing else is sent.
- A well-formed `check` gets a verdict and never an error. The reply names the route that was
  written in the request, and `current` comes from the installed authorizations and exceptions.
- One matching authorization in force makes a route valid, however many others disagree. It's
  invalid exactly when one covers it and none matches, and otherwise unknown. "In force" means
  published, unexpired and not removed by an unexpired filter, or added by an unexpired assertion.
- Each record in the evidence is published or asserted by some entry that hasn't expired.
- A valid or invalid verdict has a deciding record that's in force and bears it out. An unknown
  route has a deciding record exactly when filters removed what covered it, and that record has a
  `filteredBy`. A deciding record says `matches` exactly when it does match.
- Where a record has an `assertedBy` or a `filteredBy`, its `id`, `expires` and `comment` all come
  from one unexpired exception, which asserts or removes that very record. That's an installed one
  under `current`, and a pending one under `pending`. Its comment is shown unless it's missing or
  empty, either whole or cut short with `…`. That every local record has an `assertedBy` is only
  tested.
- Trimming keeps the verdict and the deciding record, drops others only from the end, and counts
  those that it drops.
- `pending` has the verdict and the deciding record that a check would give at the same moment if
  the pending file, as it was read for this request, were installed. Its other records are the same
  too, though a preview may have room for fewer, and for less of a comment.
- An impact's list has every route in the table whose verdict would change, once and in order, and
  no other route. Each change has the two verdicts that a preview would give. Even a list that was
  kept from an earlier request is right for this moment, and for the pending file as it was just
  read. That it comes from the authorizations, exceptions and routes that are installed now is only
  tested.
- A page has the whole list's counts, and skips no change. It starts with the first change, or where
  its token points. It has `next` exactly when more follow, and `next` points to the very next one.
- A token stays good for as long as the list is the same. That it's refused once the list differs,
  so that pages never mix two lists, rests on SHA-256 and is only tested.
- Exceptions that differ only in their comments give every route the same verdict. So they give an
  impact the same changes, and the same tokens.
- A refusal fits in a datagram.

Previews and impacts are answered on a thread of their own. The proofs cover each reply that it
makes, and that what it hands back is sent unchanged. That the library's mailbox hands each request
its own reply is only tested. The compiler checks that the code that takes requests from the socket,
and answers checks and statuses, uses no file.

**Proved of the files:**
- A file is loaded whole or not at all, whether at the start, in a reload or for a preview. No entry
  is lost, added or changed, except that a repeated route counts once. A well-formed file always
  parses, and a malformed one never does, nor does an export or a routes file with no entries.
- The count of an export's expired entries is right at any moment. That `status` gives that count is
  only tested.
- Only a reload changes the installed authorizations or exceptions, and no request does.
  Installing a routes file changes neither.

**Checked at run time:** that a verdict's deciding records, with their comments cut, or a page's
first change, fit in a datagram. If they didn't, the request would panic. A check would get no
reply, and a preview or an impact would be `busy`. A test shows that they fit with the longest value
in every field, including the longest expiry that's accepted.

**Where the proofs stop.** They rely on the claims of Stet's library, such as what JSON, a time or
an address means, and they don't cover a request that's stopped by a panic, a limit or a shutdown.
These are only tested:
- Which characters an ID may have, which members a file's entries need, and how late an expiry may
  be. The proofs take those from the code, as their meaning of "a request" and "well formed".
- Which evidence there is besides the deciding record, its order, which of several records decides,
  `too_long` against `other_origin`, which of several filters or assertions is named, that comments
  play no part in those, and that an expired entry is left out when another repeats it. A plain
  model checks these on generated records, from /0 to /32 and /128, both directly and through the
  running server.
- That the first of the `others` is shown whenever it can fit. That a comment is cut only there or
  in a deciding record, only when it has to be, and by no more than is needed. A slow model checks
  these on generated comments. Also that a reply is one line.
- That a reply has as many other records or changes as fit, the names of the JSON members, which
  error a refusal gives, that a token has the form of an ID, and what `status` says and that it
  fits.
- That `main` puts each option to its use, that a datagram is taken whole from the socket, and the
  exit codes. Senders outside loopback have only been tried on the simulated network.
- That a changed file is noticed within a minute, however it was changed, that requests then see it,
  and that the last good one stays in use until then. Also that an untouched file isn't reloaded,
  and that reloading the authorizations or the exceptions leaves the other files alone.
- That a good preview or impact is answered, and not refused. The proofs say what an answer has to
  hold, but would allow every one of these requests to be `busy`.
- That an impact's list is kept for as long as it's the same, and how fast its pages come.
- That floods of previews, impacts or statuses, a large pending file and crowds of filters don't
  keep checks waiting, at the rates above.
- Each file's state, and that a stall is logged once. These depend on how the library's reloader
  logs and waits, and generated runs of good files, bad files and hangs check them.
- That a hung disk stops neither checks, nor the other files' reloads, nor a shutdown.
