// Why each site's hours reach its own outlet, and that outlet's credit comes back to its line.
part of accounting

proof fn one_more_site(
  before: Stretch,
  after: Stretch,
  lines: [SiteAccount],
  measured: [List<Hour>],
  line: SiteAccount,
  hours: List<Hour>,
) {
  require is_stretch_of(before, lines, measured)
  require after.foot == if line.kind is :gauge(_) { hours } else { before.foot }
  require after.offtakes
    == if line.kind is :pump(_) | :wetland(_, _) {
      before.offtakes + [hours]
    } else {
      before.offtakes
    }

  require after.tributaries
    == if line.kind is :tributary(_, travel) {
      before.tributaries + [Tributary { travel, hours }]
    } else {
      before.tributaries
    }

  require line.kind is not :dam and (line.kind is not :gauge(_) or gauges_in(lines) == 0)
  claim is_stretch_of(after, lines + [line], measured + [hours])

  prove (lines + [line])[..lines.size] == lines
  prove every i, it in lines {
    (lines + [line])[..i] == lines[..i] and has_site(after, lines[..i], it.kind, measured[i])
  }

  prove has_site(after, lines, line.kind, hours)
}
