// Words the findings on a barn's groups.
part of report

import ./lineup { Member }
import ./packing { PackedBeam }
import ./together { Barn, DatedGroup }

// All that follows the usual report, as UTF-8. `dates` has each beam's final date.
pub fn Reporter.groups(self, barn: Barn, beams: [PackedBeam], dates: [Date?]) -> List<u8> {
  var out: List<u8> = ['\n']
  for at, dated in barn.groups { @add_group(edit out, at + 1, dated, barn.own, beams) }
  if barn.groups.is_empty() { out.extend("No group was found.\n\n") }
  clear = settling.settled_count(dates).with_commas()
  out.extend("Clearly dated, alone or in a group: {clear} of {beams.size.with_noun("beam")}.\n")
  out
}

fn Reporter.add_group(
  self,
  edit out: List<u8>,
  number: Int,
  dated: DatedGroup,
  own: [Finding],
  beams: [PackedBeam],
) {
  lineup = dated.group.lineup
  out.extend("Group {number} ({lineup.members.size} beams, {lineup.rings().with_commas()} rings): ")
  if settling.dissenters(dated, own).first() is some(beam) {
    out.extend("BEAMS DISAGREE. On its own, ")
    add_name(edit out, beams[beam].name)
    out.extend(" has another clear date.\n")
  } else {
    @add_verdict(edit out, dated.finding)
  }

  for member in lineup.members { add_member(edit out, member, dated, own, beams) }
  for left in dated.group.left_out {
    out.extend("  Left out: ")
    add_name(edit out, beams[left.beam].name)
    out.extend(". Its count and the group's may differ near its ring {left.ring.with_commas()}.\n")
  }

  if dated.finding is :scored(dating) { @add_evidence(edit out, dating) }
  out.push('\n')
}

fn add_member(
  edit out: List<u8>,
  member: Member,
  dated: DatedGroup,
  own: [Finding],
  beams: [PackedBeam],
) {
  // The year goes by the beam's own last ring and outer rings, and only a clear group settles it.
  // Even that doesn't if the beam is beyond the chronology, and has no clear date of its own.
  claim before add_felling_line(_, opening, year, outer) {
    beams.get(member.beam) is some(own_beam)
      and outer == own_beam.outer
      and dated.puts(member, year)
      and opening
        == if dated.is_clear(own) and not dated.only_links(member, own) {
          "Last ring "
        } else {
          "Only if the last ring is "
        }
  }

  beam = beams[member.beam]
  out.extend("  ")
  add_name(edit out, beam.name)
  out.extend(", rings {member.first_ring.with_commas()} to {member.last_ring.with_commas()}.")
  date = settling.date_from_group(dated, member, own, beam.outer) else return out.push('\n')
  if date.doubt is some(:beyond) { out.extend(" {doubt_words(:beyond)}") }
  out.push(' ')
  add_date(edit out, date)
}
