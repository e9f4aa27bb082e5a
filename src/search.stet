// Finds each beam's best years. They're exactly those that scoring every position in full gives.
import masks
import parallel
import ./pattern { Overlap, Pattern }
import ./ranking { Candidate, Shortlist, TValue }
import ./reference { Reference, SizeRange }
import ./rough { group_size, team_size }
import ./screen { Lead, Screen, Survey }
import ./series { edge_rings }
import ./sliding { PairCount, Score, Track }

// Chronologies are screened about this many years at a time, so that a survey stays in the cache.
const years_per_screen = 65_536

// Below this t-value, a screen would let too much through to be worth using.
const least_screened = 0.5

// A chronology without its trend.
pub data Master { first_year: i32, indexes: List<F64> }

// Where a reference came from.
type Source { chronology: Size, first_year: i32 }

type Shelf { screen: Screen, sources: List<Source> }

pub type Search {
  shelves: List<Shelf>,
  min_pairs: PairCount,
  longest_screened: Size,
  usable: Size,  // How many chronologies are long enough, and their total size.
  years: Size,
}

// `sizes` has to include that of every beam that will be searched for.
pub fn Search.new(
  masters: [Master],
  sizes: [Size],
  min_pairs: PairCount,
  shelf_years: Size = years_per_screen,
) -> Search {
  usable =
    List.filled_by(masters.size, at => at).filter(at => masters[at].indexes.size >= min_pairs)
  years = usable.sum(at => masters[at].indexes.size)

  // A screen would mostly multiply zeros for a beam that's much longer than the chronologies.
  longest_screened = min(rough.max_beam_size, 2 * years / max(usable.size, 1))
  ranges = Set.of(
    sizes.filter(size => size <= longest_screened).map(size => SizeRange.around(size))
  ).keys()
  references = parallel.map(usable, at => Reference(masters[at].indexes, ranges, min_pairs))

  var shelves = List<Shelf>(), shelved = List<Reference>(), sources = List<Source>(), filled = 0
  for at, reference in take references {
    filled += reference.lead + reference.size
    shelved.push(reference)
    sources.push(Source { chronology: usable[at], first_year: masters[usable[at]].first_year })
    if filled >= shelf_years or at == usable.size - 1 {
      shelves.push(Shelf {
        screen: Screen(shelved.take(), ranges, min_pairs),
        sources: sources.take(),
      })

      filled = 0
    }
  }

  Search { shelves, min_pairs, longest_screened, usable: usable.size, years }
}

// How many positions have enough overlap for a beam of this size.
pub fn Search.tries(self, size: Size) -> Int { @years + @usable * (size - 2 * @min_pairs + 1) }

// The beams have to be in order of size, and have at least `min_pairs` items.
pub fn Search.best_years(self, beams: [Track], edit survey: Survey) -> List<Shortlist> {
  require beams.size <= team_size

  var shortlists = List.filled_by(beams.size, _ => Shortlist()), patterns = List<Pattern>()
  for beam in beams {
    if beam.size() <= @longest_screened { patterns.push(Pattern(beam)) }
  }

  for shelf in @shelves {
    if not patterns.is_empty() { shelf.screen.survey(patterns, edit survey) }
    for member, beam in beams {
      edit shortlist = shortlists[member]
      is_done = member < patterns.size
        and shelf.follow_leads(edit survey, member, patterns[member], edit shortlist)
      if not is_done { shelf.score_all(beam, @min_pairs, edit shortlist) }
    }
  }

  shortlists
}

// Offers every position that could get a place, or returns false if the scores are too low to tell.
simd fn Shelf.follow_leads(
  self,
  edit survey: Survey,
  member: Size,
  beam: Pattern,
  edit shortlist: Shortlist,
) -> Bool {
  // The guesses only affect the speed. Rough scores run high, so the bar starts a little lower.
  whole = beam.whole()
  likely = survey.guess(member, beam, ranking.max_years)
  var bar = max(0.82 * whole.t_limit(likely), shortlist.bar())
  while bar >= least_screened {
    // The likeliest go first, so that their scores rule out most of the others.
    var leads = survey.leads_within(member, beam, bar)
    move_to_front(edit leads, likely)
    for lead in leads {
      @follow(survey, member, beam, lead, whole, bar, edit shortlist)
    }

    for lead in survey.leads_at_ends(member, beam, max(bar, shortlist.bar()), @screen.min_pairs) {
      overlap = beam.overlap(lead.shift, @screen.references[lead.reference].size, @screen.min_pairs)
        else continue
      @follow(survey, member, beam, lead, overlap, bar, edit shortlist)
    }

    if shortlist.bar() >= bar { return true }
    bar = max(shortlist.bar(), min(0.75 * bar, 4.0))
  }

  false
}

// Puts the leads with at least this reach first. It has no branch to mispredict.
inline fn move_to_front(edit leads: [Lead], reach: F64) {
  var front = 0
  for at in 0..leads.size {
    is_high = leads[at].reach >= reach
    leads.swap(front, at)
    front += Int(is_high)
  }
}

// Offers those of a lead's positions that could both get a place and reach `bar`.
inline fn Shelf.follow(
  self,
  survey: Survey,
  member: Size,
  beam: Pattern,
  lead: Lead,
  overlap: Overlap,
  bar: F64,
  edit shortlist: Shortlist,
) {
  needed = if shortlist.bar() > bar { shortlist.bar() } else { bar }
  if not overlap.allows(lead.reach, needed) { return }

  reference = @screen.references[lead.reference]
  source = @sources[lead.reference]
  reaches = @screen.close_reaches(survey, member, beam, lead)
  var contenders = u64(0)
  for at in 0..group_size { contenders |= u64(overlap.allows(reaches[at], needed)) << at }
  while contenders != 0 {
    at = masks.first_set_bit(contenders)
    contenders = masks.clear_first_set_bit(contenders)
    shift = lead.shift + at
    for_year = max(needed, shortlist.bar_for(source.last_ring(shift, beam.size())))
    if overlap.allows(reaches[at], for_year)
        and @screen.min_pairs - beam.size() <= shift <= reference.size - @screen.min_pairs {
      shortlist.offer(source.candidate(reference.score(beam, shift), beam.size()))
    }
  }
}

fn Shelf.score_all(self, beam: Track, min_pairs: PairCount, edit shortlist: Shortlist) {
  for at, reference in @screen.references {
    sliding.slide(beam, Track(reference.indexes()), min_pairs, score => {
      if score.t_value >= shortlist.bar() {
        shortlist.offer(@sources[at].candidate(score, beam.size()))
      }
    })
  }
}

// Both series lost the same number of rings at the start, so a shift counts rings too.
fn Source.last_ring(self, shift: Int, beam_size: Size) -> Int {
  @first_year + shift + beam_size + 2 * edge_rings - 1
}

fn Source.candidate(self, score: Score, beam_size: Size) -> Candidate {
  Candidate {
    last_ring: @last_ring(score.shift, beam_size),
    chronology: @chronology,
    shared_rings: score.pairs + 2 * edge_rings,
    correlation: score.correlation,
    t_value: TValue(score.t_value),
  }
}
