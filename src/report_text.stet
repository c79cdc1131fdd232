// Writes a release's report as lines of text.
import time
import ./accounting { Report, SiteAccount, Totals }
import ./routing { Volume }
import ./units { format_thousandths }
import ./watering { Spell, Spells }

// A volume is written in megalitres, rounded down so that no credit is overstated.
fn megalitres(volume: Volume) -> Text { format_thousandths(volume / 24) }

// `first_day` is the day that the spells count from.
pub fn describe_spells(spells: Spells, first_day: time.Date) -> Text {
  "{describe_spell(spells.measured, first_day)} days_with_estimates={spells.days_with_estimates}"
}

fn describe_spell(spell: Spell, first_day: time.Date) -> Text {
  if spell.days == 0 { return "days=0 from=- marked_days=0" }
  from = first_day.plus_days(spell.first) else panic("a day that has readings has a date")
  "days={spell.days} from={from} marked_days={spell.marked_days}"
}

pub fn lines_of(report: Report, first_day: time.Date) -> List<Text> {
  var lines: List<Text> = [describe_totals(report.totals()), describe_site(report.dam, first_day)]
  for reach in report.reaches {
    passage = reach.passage
    lines.push(
      "reach {reach.name} {describe_rest(passage.lost, passage.unverified, passage.travelling)}"
    )
    for site in reach.sites { lines.push(describe_site(site, first_day)) }
  }

  lines
}

fn describe_totals(totals: Totals) -> Text {
  Totals { released, delivered, pumped, passed, lost, unverified, travelling, estimated } = totals
  "total released={megalitres(released)} delivered={megalitres(delivered)}"
    + " pumped={megalitres(pumped)} passed={megalitres(passed)}"
    + " {describe_rest(lost, unverified, travelling)} estimated={megalitres(estimated)}"
}

fn describe_rest(lost: Volume, unverified: Volume, travelling: Volume) -> Text {
  "lost={megalitres(lost)} unverified={megalitres(unverified)} travelling={megalitres(travelling)}"
}

fn describe_site(site: SiteAccount, first_day: time.Date) -> Text {
  line = "{site.kind.word()} {site.name} release={megalitres(site.release.volume)}"
    + " marked={megalitres(site.release.marked)} all={megalitres(site.all_water)}"
    + " beyond={site.marked_hours} gaps={site.gap_hours}"
    + " estimated={megalitres(site.release.estimated)} filled={site.filled_hours}"
  if site.kind is :wetland(_, _) {
    "{line} {describe_spells(site.spells, first_day)}"
  } else {
    line
  }
}
