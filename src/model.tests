// Compares whole judgments with a plain model, in a world so small that records keep overlapping.
// The model writes a block as its leading bits, so covering is just starting with them.
import ./exceptions { Exceptions }
import ./index { Index }
import ./samples
import ./verdicts { Verdict }

table Place | bits: Str | prefix: Str   | length: Int {
  all_v4    | "v4 "     | "0.0.0.0/0"   | 0
  low       | "v4 0"    | "0.0.0.0/1"   | 1
  high      | "v4 1"    | "128.0.0.0/1" | 1
  highest   | "v4 11"   | "192.0.0.0/2" | 2
  all_v6    | "v6 "     | "::/0"        | 0
  high_v6   | "v6 1"    | "8000::/1"    | 1
}

type Few = u32 where it <= 2

data Grant { place: Place, origin: Few, extra_bits: Few }
data Removal { place: Place, origin: Few?, expires: Few }

fn Place.holds(self, other: Place) -> Bool { other.bits.starts_with(@bits) }
fn Grant.max_length(self) -> Int { @place.length + @extra_bits }

test "verdicts and the amount of evidence agree with a plain model" (
  published: List<Grant>,
  removals: List<Removal>,
  asserted: List<(Grant, Few)>,
  now: Few,
) {
  added = asserted.filter(((_, expires)) => now < expires).map(((grant, _)) => grant)
  kept = published.filter(grant => {
    not removals.any(removal => {
      now < removal.expires
        and removal.place.holds(grant.place)
        and (removal.origin else grant.origin) == grant.origin
    })
  })

  index = Index.of(
    published.map(
      grant => samples.authorization(grant.place.prefix, grant.origin, grant.max_length())
    )
  )
  local = Exceptions(
    removals.map(
      removal => samples.filter(removal.place.prefix, removal.origin, samples.at(removal.expires))
    ),
    asserted.map(
      ((grant, expires)) => samples.assertion(
        grant.place.prefix,
        grant.origin,
        grant.max_length(),
        samples.at(expires),
      )
    ),
  )

  for place in Place.all {
    for origin in [u32(0), 1, 2] {
      covering = (kept + added).filter(grant => grant.place.holds(place))
      has_match = origin != 0
        and covering.any(grant => grant.origin == origin and place.length <= grant.max_length())
      expected: Verdict = if has_match {
        :valid
      } else if covering.is_empty() {
        :unknown
      } else {
        :invalid
      }

      judgment = verdicts.judge(samples.route(place.prefix, origin), index, local, samples.at(now))
      expect judgment.verdict == expected

      evidence_count = (published + added).count(grant => grant.place.holds(place))
      expect (judgment.deciding is none) == (evidence_count == 0)
      expect judgment.others.size == max(evidence_count - 1, 0)
    }
  }
}
