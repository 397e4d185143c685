// Works out the impact of the pending file on the routing table, as the files and the time are now,
// and keeps it for as long as it's right.
import cores
import ./caches { Latest }
import ./exceptions { Exceptions }
import ./formats
import ./impacts
import ./installed { Installed, Snapshot }
import ./lines { Line }
import ./pages { Paged }
import ./pending_files
import ./requests { Refusal }
import ./verdicts

// Impacts take turns, so a flood of them takes one core, and one place among the previews.
pub shared port ImpactLine = Line

// An impact, and which files it's of. Holding the snapshot itself would keep an old export in
// memory.
pub type KeptImpact {
  pub readonly paged: Paged,
  version: Int,
  basis: ProofOnly<Snapshot>,
  proposed: Frozen<Exceptions>,
}
  claim @basis.version == @version
    and @basis.table is some(table)
    and impacts.is_impact(
      @paged.impact, table.contents.value, @basis.published.contents.index,
      @basis.local.contents.value, @proposed.value,
    )

// Whether it has the changes at this moment, for a snapshot that has this version.
spec fn KeptImpact.is_right(self, version: Int, proposed: Exceptions, now: Moment) -> Bool {
  opaque
  Snapshot { published, local, .. } = @basis
  @basis.version == version
    and @basis.table is some(table)
    and @paged.impact.route_count == table.contents.routes.size
    and impacts.has_the_changes(
      @paged.impact.changes, table.contents.routes, published.contents.index, local.contents.value,
      proposed, now,
    )
}

// It's right for one version of what's installed, one read of the pending file and one reading of
// the clock, which were all taken for this request.
pub spec fn KeptImpact.is_current(self, pending_file: Path?) -> Bool {
  pending_file is some(path)
    and any Installed.snapshot() returned snapshot {
      any Clock.now() returned now {
        any proposed: Exceptions {
          formats.was_read_from(path, proposed) and @is_right(snapshot.version, proposed, now)
        }
      }
    }
}

fn KeptImpact.of(snapshot: Snapshot, proposed: Frozen<Exceptions>, now: Moment) -> KeptImpact {
  claim result.is_right(snapshot.version, proposed.value, now)

  paged = Paged.of(snapshot.impact(proposed.value, now))
  KeptImpact { paged, version: snapshot.version, basis: proof_only(snapshot), proposed }
}

fn KeptImpact.holds_for(self, snapshot: Snapshot, proposed: Exceptions, now: Moment) -> Bool {
  claim if result { @is_right(snapshot.version, proposed, now) } by {
    verdicts.same_exceptions_agree(@basis.published.contents.index, @proposed.value, proposed, now)
  }

  @version == snapshot.version and @paged.impact.holds_at(now) and @proposed.is_like(proposed)
}

// Saves going through the whole table again for each page.
pub shared port LastImpact = Latest<KeptImpact>

pub fn obtain(pending_file: Path?) -> Frozen<KeptImpact> fails Refusal {
  claim if succeeds { result.is_current(pending_file) }

  if Installed.snapshot().table is none { fail :no_routes_file }

  lines.take_turn(ImpactLine, :busy_with_impacts, () => recall_or_make(pending_file))
}

fn recall_or_make(pending_file: Path?) -> Frozen<KeptImpact> fails Refusal {
  claim if succeeds { result.is_current(pending_file) }

  // It may wait for the file, and must see whatever expires or is reloaded meanwhile.
  claim before pending_files.load(_) { Clock.now never called and Installed.snapshot never called }

  proposed = pending_files.load(pending_file)
  snapshot = Installed.snapshot()
  now = Clock.now()
  kept = renew(LastImpact.get(), snapshot, proposed, now)
  LastImpact.put(kept)
  kept
}

// A new impact takes a second or so, and even comparing large files would keep previews waiting.
fn renew(
  latest: Frozen<KeptImpact>?,
  snapshot: Snapshot,
  proposed: Frozen<Exceptions>,
  now: Moment,
) -> Frozen<KeptImpact> fails Refusal {
  claim if succeeds { result.is_right(snapshot.version, proposed.value, now) }

  cores.compute(() => {
    if latest is some(kept) and kept.holds_for(snapshot, proposed.value, now) { return kept }
    Frozen.of(KeptImpact.of(snapshot, proposed, now))
  }) else fail :busy_with_impacts
}
