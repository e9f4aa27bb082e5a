// Dates beams against chronologies.
import ./alignment { Alignment }
import ./calendar { Span }
import ./confidence { Rhythm, Verdict }
import ./miscount
import ./packing { PackedBeam }
import ./ranking { Candidate, Shortlist, TValue }
import ./ranks
import ./rough { team_size }
import ./screen { Survey }
import ./search { Master, Search }
import ./series { edge_rings }
import ./setbacks
import ./sliding { PairCount, Track }
import ./timbers { Chronology }

// A count of shared rings. Those at the edges have no index, and a score takes three that do.
pub type MinOverlap = Int where 7 <= it < 1 << 32

pub data Dating {
  best: Candidate,
  runners_up: List<Candidate>,
  tries: Int,  // How many positions were scored, in all the chronologies.
  luck: F64,
  verdict: Verdict,
}

pub type Finding = scored(Dating) | too_few_rings | no_pattern | chronologies_too_short

// The year of the last ring, if it's a clear match.
pub fn Finding.clear_year(self) -> Int? {
  if self is :scored(dating) and dating.verdict is :clear { dating.best.last_ring } else { none }
}

spec fn is_close_behind(other: Candidate, best: Candidate) -> Bool {
  lead = best.t_value - other.t_value
  lead < 1.0 or lead < 0.2 * best.t_value
}

// Whether the verdict is one that its lead and its chance of luck allow. That's half of README.md's
// table of verdicts, and `Archive.has_checked` is the other half.
spec fn Dating.follows_lead_and_luck(self) -> Bool {
  is_close = @runners_up.first() is some(next) and is_close_behind(next, @best)
  (@verdict is :too_close | :weak_and_close) == is_close
    and (@verdict is :clear | :recount(_) | :too_close) == (@luck <= 0.01)
}

spec fn Dating.stands_out(self) -> Bool {
  @luck <= 0.01 and every other in @runners_up {
    other.t_value < @best.t_value and not is_close_behind(other, @best)
  }
}

// Whether the verdict goes with the figures. So a date is never called clear while any runner-up is
// close behind it, or if it could be luck.
spec fn Finding.is_sound(self) -> Bool {
  :scored(dating) = self else return true
  dating.follows_lead_and_luck() and if dating.verdict is :clear { dating.stands_out() }
}

// What all the beams are dated against.
pub type Archive {
  min_overlap: MinOverlap,
  search: Search,
  rhythms: List<Rhythm>,  // One for each chronology.
}
  claim @search.min_overlap() == @min_overlap

// Whether a finding fits a beam with this many rings. It doesn't say what the scores are.
spec fn Archive.fits(self, rings: Int, finding: Finding) -> Bool {
  :scored(dating) = finding else return finding is :chronologies_too_short
  dating.tries == calendar.all_positions(@search.spans, rings, @min_overlap)
    and calendar.is_position(@search.spans, rings, @min_overlap, dating.best)
    and every other in dating.runners_up {
      calendar.is_position(@search.spans, rings, @min_overlap, other)
        and other.last_ring != dating.best.last_ring
    }
}

// Whether a clear match has passed the checks of its count and for setbacks, and a recount names
// what the first of those found.
spec fn Archive.has_checked(self, indexes: [F64], finding: Finding) -> Bool {
  :scored(dating) = finding else return true
  best = dating.best
  match dating.verdict {
    :clear => miscount.shows_no_slip(@search.compared(indexes, best), best.t_value)
      and not setbacks.could_explain(@search.compared(indexes, best))
    :recount(found) => miscount.points_to(@search.compared(indexes, best), found, best.t_value)
    :too_close | :weak | :weak_and_close => true
  }
}

spec fn Archive.is_for(self, beam: PackedBeam, finding: Finding) -> Bool {
  if beam.rings < @min_overlap { return finding is :too_few_rings }
  if has_pattern(beam) {
    @fits(beam.rings, finding) and @has_checked(indexes_of(beam), finding)
  } else {
    finding is :no_pattern
  }
}

spec fn has_pattern(beam: PackedBeam) -> Bool { series.varies(indexes_of(beam)) }

pub fn indexes_of(beam: PackedBeam) -> List<F64> { series.detrend(beam.widths()) }

// `ring_counts` has to include that of every beam that will be dated.
pub fn Archive.new(
  chronologies: [Chronology],
  ring_counts: [Size],
  min_overlap: MinOverlap,
) -> Archive {
  claim result.min_overlap == min_overlap and result.search.spans.size == chronologies.size

  // One of under four years counts as having four, which is still too few to use.
  claim every at, each in chronologies {
    result.search.spans[at] == Span {
      first_year: each.first_year,
      last_year: each.first_year + max(each.widths.size, 4) - 1,
    }
  }

  masters = chronologies.map(chronology => Master {
    first_year: chronology.first_year,
    indexes: series.detrend(chronology.widths),
  })

  Archive.of_masters(masters, ring_counts, min_overlap)
}

// The same, for series that have been detrended already.
pub fn Archive.of_masters(
  masters: [Master],
  ring_counts: [Size],
  min_overlap: MinOverlap,
) -> Archive {
  sizes =
    ring_counts.filter(rings => rings >= min_overlap).map(rings => Size(rings - 2 * edge_rings))
  Archive {
    min_overlap,
    rhythms: masters.map(master => Rhythm(master.indexes)),
    search: Search(masters, sizes, PairCount(min_overlap - 2 * edge_rings)),
  }
}

// Dates one series that has been detrended already, just as `date` does a beam.
pub fn Archive.date_indexes(self, indexes: [F64]) -> Finding {
  claim result.is_sound() and @has_checked(indexes, result)
  claim if result is :scored(_) { @fits(indexes.size + 2 * edge_rings, result) }

  if indexes.size + 2 * edge_rings < @min_overlap { return :too_few_rings }
  if not series.varies(indexes) { return :no_pattern }
  var survey = Survey()
  @judge(indexes, @search.best_years([Track(indexes)], edit survey)[0])
}

// Returns a finding for each beam, in order. Beams of similar size are searched for together, so a
// few hundred at once are quickest.
pub fn Archive.date(self, beams: [PackedBeam], edit survey: Survey) -> List<Finding> {
  // Each beam's finding has the years, the overlaps and the count of tries that go with its rings.
  // None is called clear if moving a stretch of them by a year would gain 1, or if setbacks could
  // explain its match.
  claim result.size == beams.size
  claim every at, beam in beams { @is_for(beam, result[at]) }
  claim every finding in result { finding.is_sound() }

  var findings = List.filled(beams.size, Finding.too_few_rings)
  var order = List.filled_by(beams.size, at => at).filter(at => beams[at].rings >= @min_overlap)
  order.sort_by_int(at => beams[at].rings)

  // The longest go first, since they need the most room.
  for number in reverse 0..order.size.ceil_div(team_size) {
    invariant every at, beam in beams {
      if beam.rings < @min_overlap { findings[at] is :too_few_rings }
    }

    invariant every k in number * team_size..order.size {
      @is_for(beams[order[k]], findings[order[k]])
    }

    team = order[number * team_size..].first_items(team_size)
    @date_team(beams, team, edit survey, edit findings)
  }

  prove every at, beam in beams {
    if beam.rings >= @min_overlap { order.has(at) }
  }

  findings
}

// Fills in the findings of the beams whose positions are in `team`.
fn Archive.date_team(
  self,
  beams: [PackedBeam],
  team: [Int],
  edit survey: Survey,
  edit findings: [Finding],
) {
  proved require findings.size == beams.size
  proved require every at in team { 0 <= at < beams.size and beams[at].rings >= @min_overlap }
  claim every at in team { @is_for(beams[at], findings[at]) }
  claim @only_improves(beams, old findings, findings)

  var places = List<Int>(), tracks = List<Track>()
  for at in team {
    // Whatever has been filled in so far is right for its beam.
    invariant @only_improves(beams, old findings, findings)
    invariant places.size == tracks.size
    invariant every member, place in places {
      0 <= place < beams.size
        and has_pattern(beams[place])
        and identical(tracks[member].indexes(), indexes_of(beams[place]))
        and tracks[member].size() + 2 * edge_rings == beams[place].rings >= @min_overlap
    }

    indexes = indexes_of(beams[at])
    if series.varies(indexes) {
      places.push(at)
      tracks.push(Track(indexes))
    } else {
      findings[at] = :no_pattern
    }
  }

  for member, shortlist in @search.best_years(tracks, edit survey) {
    invariant every at in team { places.has(at) or @is_for(beams[at], findings[at]) }
    invariant every k in 0..member { @is_for(beams[places[k]], findings[places[k]]) }

    findings[places[member]] = @judge(tracks[member].indexes(), shortlist)
  }
}

spec fn Archive.only_improves(
  self,
  beams: [PackedBeam],
  before: [Finding],
  now: [Finding],
) -> Bool {
  before.size == now.size == beams.size and every at, finding in now {
    identical(finding, before[at]) or (@is_for(beams[at], finding) and finding.is_sound())
  }
}

fn Archive.judge(self, indexes: [F64], shortlist: Shortlist) -> Finding {
  proved require indexes.size + 2 * edge_rings >= @min_overlap
  proved require @search.lists_positions(indexes.size, shortlist)
  claim @fits(indexes.size + 2 * edge_rings, result)
  claim result.is_sound() and @has_checked(indexes, result)

  best = shortlist.candidates.first() else return :chronologies_too_short
  runners_up = shortlist.candidates[1..]

  tries = @search.tries(indexes.size)
  alignment = @search.compared(indexes, best)
  luck = @luck(indexes, alignment, best, tries)
  prove every other in runners_up {
    if is_close_behind(other, best) { is_close_behind(runners_up[0], best) }
  } by {
    lower_is_further_behind(best.t_value, runners_up[0].t_value, other.t_value)
  }

  verdict = confidence.verdict(best.t_value, runners_up.first()?.t_value, luck)
  :scored(after_checks(Dating { best, runners_up, tries, luck, verdict }, alignment))
}

// There's no estimate of how often unrelated wood would match as well by lining up its setbacks.
// The usual one is at most 1% here, which would contradict the verdict, and the check's own is only
// for a single try. So this stands in, and the report words it as "high".
const luck_with_setbacks = 1.0

// Only a match that would be clear is checked. The count goes first, since a miscount also spoils
// the match between the jumps.
fn after_checks(take dating: Dating, alignment: Alignment) -> Dating {
  if dating.verdict is :clear {
    if miscount.find(alignment, dating.best.t_value) is some(found) {
      dating.verdict = :recount(found)
    } else if setbacks.could_explain(alignment) {
      dating.verdict = :weak
      dating.luck = luck_with_setbacks
    }
  }

  dating
}

// This holds even though the subtractions round.
proof fn lower_is_further_behind(best: TValue, next: TValue, lower: TValue) {
  require lower <= next
  claim best - lower >= best - next
}

// A correlation can rest on a few extreme years, so the match has to beat luck by its ranks too.
fn Archive.luck(self, indexes: [F64], alignment: Alignment, best: Candidate, tries: Int) -> F64 {
  by_rank = ranks.agreement(alignment.beam, alignment.chronology)
  pairs = alignment.beam.size
  worth = confidence.independent_pairs(pairs, Rhythm(indexes), @rhythms[best.chronology])
  confidence.luck(min(best.correlation, by_rank), worth, tries)
}
