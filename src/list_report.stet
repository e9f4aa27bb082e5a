// Words the short list of felling years.
part of report

import ./listing

// The whole list, as UTF-8. Each beam has its date at the same position.
pub fn list(beams: [PackedBeam], dates: [Date?]) -> List<u8> {
  require dates.size == beams.size

  // The lines follow the order that was worked out, each with its beam's own name and date.
  claim add_list_line.calls.size == beams.size
  claim before add_list_line(_, name, date) {
    listing.order(dates).get(add_list_line.calls.size) is some(at)
      and at < beams.size
      and name == beams[at].name
      and date == dates[at]
  }

  var out = List<u8>()
  for at in listing.order(dates) { add_list_line(edit out, beams[at].name, dates[at]) }
  out.extend("Latest felling: {latest_words(listing.latest(dates))}.\n")
  out
}

fn add_list_line(edit out: List<u8>, name: [u8], date: Date?) {
  add_name(edit out, name)
  out.extend(": ")
  known = date else return out.extend("no date.\n")
  if known.doubt is some(doubt) {
    out.extend(doubt_words(doubt))
    out.push(' ')
    add_date(edit out, known)
  } else {
    add_felling(edit out, known.felled())
  }
}

fn latest_words(latest: Felling?) -> Text {
  match latest {
    some(:after_growing(year)) => years.text(year)
    some(:no_earlier_than(year)) => "{years.text(year)} at the earliest"
    none => "not known"
  }
}
