// The plain version of the report, which builds each line as a Text and has a library lay out the
// table.
import printf
import unicode
import ./confidence { Verdict }
import ./dating { Dating }
import ./felling { Outer, felling }
import ./miscount { Miscount }
import ./timbers { Chronology }
import ./years

pub fn text(
  name: Str,
  rings: Int,
  outer: Outer,
  dating: Dating,
  chronologies: [Chronology],
) -> Text {
  heading = "{printf.replace_control_chars(name)} ({rings.with_noun("ring", "rings")}): "
  heading + dating_text(dating, outer, chronologies) + "\n"
}

table headline(verdict: Verdict) -> Text {
  :clear          => "CLEAR MATCH."
  :recount(found) => "CHECK THE COUNT. {suspicion(found)}"
  :too_close      => "TOO CLOSE TO CALL. Another year fits nearly as well."
  :weak           => "NO CONVINCING MATCH. The best year could be luck."
  :weak_and_close => "NO CONVINCING MATCH. The top years are too close to call, and could be luck."
}

fn suspicion(found: Miscount) -> Text {
  slip = if found.slip is :overlooked { "overlooked" } else { "counted twice" }
  "A ring may have been {slip} near ring {found.ring.with_commas()}."
}

fn dating_text(dating: Dating, outer: Outer, chronologies: [Chronology]) -> Text {
  details = felling_lines(dating, outer)
    + [lead_line(dating), luck_line(dating)]
    + candidate_table(dating, chronologies).lines().map(line => "{line}")
  "{headline(dating.verdict)}\n" + details.map(line => "  {line}\n").join("")
}

fn felling_lines(dating: Dating, outer: Outer) -> List<Text> {
  year = dating.best.last_ring
  match dating.verdict {
    :clear => ["Last ring {felling_text(year, outer)}"]
    :recount(found) => {
      moved = if found.slip is :overlooked { year + 1 } else { year - 1 }
      [
        "If so, the last ring is {felling_text(moved, outer)}",
        "If not, the last ring is {felling_text(year, outer)}",
      ]
    }
    else => ["Only if the last ring is {felling_text(year, outer)}"]
  }
}

fn felling_text(last_ring: Int, outer: Outer) -> Text {
  felled = match felling(last_ring, outer) {
    :after_growing(year) => "felled in {years.text(year)} or the winter after"
    :no_earlier_than(year) => "outer rings missing, so felled in {years.text(year)} at the earliest"
  }

  "{years.text(last_ring)}: {felled}."
}

fn lead_line(dating: Dating) -> Text {
  next = dating.runners_up.first() else return "No other year has enough overlap to compare."
  lead = dating.best.t_value - next.t_value
  "Its t-value leads that of {years.text(next.last_ring)} by {lead.to_fixed(2)}."
}

fn luck_line(dating: Dating) -> Text {
  tries = "{dating.tries.with_commas()} {if dating.tries == 1 { "try" } else { "tries" }}"
  "Chance of unrelated wood matching this well in {tries}: {chance_text(dating.luck)}."
}

// The estimate is rough at both extremes, so it isn't shown in full there.
fn chance_text(chance: F64) -> Text {
  if chance < 0.0001 { return "under 0.01%" }
  if chance > 0.5 { return "high" }
  "{(100.0 * chance).to_fixed(2)}%"
}

fn candidate_table(dating: Dating, chronologies: [Chronology]) -> Text {
  var rows: List<List<Text>> = [
    ["", "last ring", "t-value", "correlation", "overlap", "chronology"],
  ]
  for rank, candidate in [dating.best] + dating.runners_up {
    rows.push([
      if rank == 0 { "best" } else { "runner-up" },
      years.text(candidate.last_ring),
      candidate.t_value.to_fixed(2),
      candidate.correlation.to_fixed(3),
      "{candidate.shared_rings}",
      chronologies[candidate.chronology].name,
    ])
  }

  unicode.format_table(rows, [:left, :right, :right, :right, :right, :left])
}
