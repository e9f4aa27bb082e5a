// Finds each beam's best years. They're exactly those that scoring every position in full gives.
import masks
import parallel
import ./calendar { Span }
import ./pattern { Overlap, Pattern }
import ./ranking { Candidate, Shortlist, TValue }
import ./reference { Reference, SizeRange }
import ./rough { group_size, team_size }
import ./screen { Contender, Lead, Screen, Survey }
import ./series { edge_rings }
import ./sliding { PairCount, Score, Track }

// Chronologies are screened about this many years at a time, so that a survey stays in the cache.
const years_per_screen = 65_536

// Below this t-value, a screen would let too much through to be worth using.
const least_screened = 0.5

// A chronology without its trend.
pub data Master { first_year: i32, indexes: List<F64> }

spec fn span_of(first_year: Int, indexes: Int) -> Span {
  Span { first_year, last_year: first_year + indexes + 2 * edge_rings - 1 }
}

spec fn index_count(span: Span) -> Int { span.last_year - span.first_year + 1 - 2 * edge_rings }

// Where a reference came from.
type Source { chronology: Size, first_year: i32 }

// Some chronologies that are screened together.
type Shelf { screen: Screen, sources: List<Source> }

// Whether each reference has the years of the chronology that it's said to come from.
spec fn Shelf.is_from(self, spans: [Span]) -> Bool { are_from(@screen.references, @sources, spans) }

spec fn are_from(references: [Reference], sources: [Source], spans: [Span]) -> Bool {
  sources.size == references.size and every at, source in sources {
    source.chronology < spans.size
      and spans[source.chronology] == span_of(source.first_year, references[at].size)
  }
}

pub type Search {
  pub readonly spans: ProofOnly<List<Span>>,  // One for each master.
  shelves: List<Shelf>,
  min_pairs: PairCount,
  longest_screened: Size,
  usable: Size,  // How many chronologies are long enough, and their total size.
  years: Size,
}
  claim every shelf in @shelves {
    shelf.is_from(@spans) and shelf.screen.min_pairs == @min_pairs
  }
  claim every span in @spans { index_count(span) >= 0 }
  claim @usable == @spans.count(span => index_count(span) >= @min_pairs)
  claim @years == @spans.sum(span => usable_years(span, @min_pairs))

spec fn usable_years(span: Span, min_pairs: Int) -> Int {
  if index_count(span) >= min_pairs { index_count(span) } else { 0 }
}

pub spec fn Search.min_overlap(self) -> Int { @min_pairs + 2 * edge_rings }

// `sizes` has to include that of every beam that will be searched for.
pub fn Search.new(
  masters: [Master],
  sizes: [Size],
  min_pairs: PairCount,
  shelf_years: Size = years_per_screen,
) -> Search {
  claim result.spans == masters.map(master => span_of(master.first_year, master.indexes.size))
  claim result.min_overlap() == min_pairs + 2 * edge_rings

  spec spans = masters.map(master => span_of(master.first_year, master.indexes.size))
  usable =
    List.filled_by(masters.size, at => at).filter(at => masters[at].indexes.size >= min_pairs)
  years = usable.sum(at => masters[at].indexes.size)

  // A screen would mostly multiply zeros for a beam that's much longer than the chronologies.
  longest_screened = min(rough.max_beam_size, 2 * years / max(usable.size, 1))
  ranges = Set.of(
    sizes.filter(size => size <= longest_screened).map(size => SizeRange.around(size))
  ).keys()
  references = parallel.map(usable, at => Reference(masters[at].indexes, ranges, min_pairs))

  var shelves = List<Shelf>(), shelved = List<Reference>(), sources = List<Source>(), filled = 0
  spec made = references
  for at, reference in take references {
    invariant are_from(shelved, sources, spans)
    invariant every shelf in shelves {
      shelf.is_from(spans) and shelf.screen.min_pairs == min_pairs
    }

    prove reference.size == made[at].size == masters[usable[at]].indexes.size
    filled += reference.lead + reference.size
    shelved.push(reference)
    sources.push(Source { chronology: usable[at], first_year: masters[usable[at]].first_year })
    if filled >= shelf_years or at == usable.size - 1 {
      shelves.push(Shelf {
        screen: Screen(shelved.take(), ranges, min_pairs),
        sources: sources.take(),
      })

      filled = 0
    }
  }

  Search {
    spans: proof_only(spans),
    shelves,
    min_pairs,
    longest_screened,
    usable: usable.size,
    years,
  }
}

// How many positions have enough overlap for a beam of this size.
pub fn Search.tries(self, size: Size) -> Int {
  claim if size >= @min_pairs {
    result == calendar.all_positions(@spans, size + 2 * edge_rings, @min_overlap())
  } by {
    count_all_positions(@spans, size, @min_pairs)
  }

  @years + @usable * (size - 2 * @min_pairs + 1)
}

proof fn count_all_positions(spans: [Span], size: Int, min_pairs: Int) {
  require 0 <= min_pairs <= size, every span in spans { index_count(span) >= 0 }
  claim calendar.all_positions(spans, size + 2 * edge_rings, min_pairs + 2 * edge_rings)
    == spans.sum(span => usable_years(span, min_pairs))
      + spans.count(span => index_count(span) >= min_pairs) * (size - 2 * min_pairs + 1)

  if spans.last() is some(last) {
    calendar.count_positions(last, size + 2 * edge_rings, min_pairs + 2 * edge_rings)
    count_all_positions(spans[..spans.size - 1], size, min_pairs)
  }
}

// The indexes of a beam and of a chronology that a candidate of this search lays side by side.
pub fn Search.compared(self, beam: [F64], candidate: Candidate) -> ([F64], [F32]) {
  for shelf in @shelves {
    at = shelf.sources.find_where(source => source.chronology == candidate.chronology) else continue
    shift = candidate.last_ring - shelf.sources[at].last_ring(0, beam.size)
    pairs = candidate.shared_rings - 2 * edge_rings
    years = shelf.screen.references[at].narrow_indexes()
    return (beam[max(-shift, 0)..][..pairs], years[max(shift, 0)..][..pairs])
  }

  panic("a candidate's chronology is on a shelf")
}

pub spec fn Search.lists_positions(self, size: Int, shortlist: Shortlist) -> Bool {
  every listed in shortlist.candidates {
    calendar.is_position(@spans, size + 2 * edge_rings, @min_overlap(), listed)
  }
}

// Whether all that's new in the list is at a position on this shelf.
spec fn Shelf.has_added_positions(self, size: Int, before: Shortlist, now: Shortlist) -> Bool {
  every listed in now.candidates {
    @has_position(size, listed) or any had in before.candidates { identical(listed, had) }
  }
}

spec fn Shelf.has_position(self, size: Int, candidate: Candidate) -> Bool {
  candidate.shared_rings >= @screen.min_pairs + 2 * edge_rings and any at, source in @sources {
    at < @screen.references.size
      and source.chronology == candidate.chronology
      and candidate.shared_rings == span_of(source.first_year, @screen.references[at].size)
        .shared(size + 2 * edge_rings, candidate.last_ring)
  }
}

// The beams have to be in order of size, and have at least `min_pairs` items.
pub fn Search.best_years(self, beams: [Track], edit survey: Survey) -> List<Shortlist> {
  require beams.size <= team_size
  claim result.size == beams.size
  claim every member, shortlist in result { @lists_positions(beams[member].size(), shortlist) }

  var shortlists = List.filled_by(beams.size, _ => Shortlist()), patterns = List<Pattern>()
  for at, beam in beams {
    invariant patterns.size == at
    invariant every member, pattern in patterns { pattern.size() == beams[member].size() }

    if beam.size() > @longest_screened { break }
    patterns.push(Pattern(beam))
  }

  for shelf in @shelves {
    invariant shortlists.size == beams.size
    invariant every at, listed in shortlists { @lists_positions(beams[at].size(), listed) }

    if not patterns.is_empty() { shelf.screen.survey(patterns, edit survey) }
    for member, beam in beams {
      invariant shortlists.size == beams.size
      invariant every at, listed in shortlists { @lists_positions(beams[at].size(), listed) }

      edit shortlist = shortlists[member]
      is_done = member < patterns.size
        and shelf.follow_leads(edit survey, member, patterns[member], edit shortlist)
      if not is_done { shelf.score_all(beam, edit shortlist) }
    }
  }

  shortlists
}

// The likeliest leads go first, so that their scores rule out most of the others. Those that hang
// over an end have the loosest limits, so they go last.
type Stage = likeliest | others | at_ends

// Offers every position that could get a place, or returns false if too few can be ruled out.
simd fn Shelf.follow_leads(
  self,
  edit survey: Survey,
  member: Size,
  beam: Pattern,
  edit shortlist: Shortlist,
) -> Bool {
  claim @has_added_positions(beam.size(), old shortlist, shortlist)

  // The guesses only affect the speed. Rough scores run high, so the bar starts a little lower.
  whole = beam.whole()
  likely = survey.guess(member, beam, ranking.max_years)
  var bar = max(0.82 * whole.t_limit(likely), shortlist.bar())

  // Following more leads than this would take longer than scoring every position in full.
  var budget = 32 + survey.groups() / 4
  while bar >= least_screened {
    invariant @has_added_positions(beam.size(), old shortlist, shortlist)

    var leads = survey.leads_within(member, beam, bar), end: Size = 0
    for stage in Stage.all {
      invariant @has_added_positions(beam.size(), old shortlist, shortlist)

      needed = max(bar, shortlist.bar())
      start = if stage is :others { end } else { 0 }
      if stage is :at_ends {
        leads = survey.leads_at_ends(member, beam, needed, @screen.min_pairs)
      }

      end = start + match stage {
        :likeliest => move_to_front(edit leads, lead => lead.reach >= likely)
        :others => move_to_front(edit leads[start..], lead => whole.allows(lead.reach, needed))
        :at_ends =>
          move_to_front(edit leads, lead => @overlap(beam, lead).allows(lead.reach, needed))
      }

      budget -= end - start
      if budget < 0 { return false }

      // Looking at them all before deciding on any lets the processor overlap their loads.
      contenders = leads[start..end].map(lead => {
        overlap = if stage is :at_ends { @overlap(beam, lead) } else { whole }
        @screen.look_closer(survey.range(member), beam, lead, overlap)
      })

      @offer_best(beam, contenders, needed, edit shortlist)
    }

    if shortlist.bar() >= bar { return true }
    bar = max(shortlist.bar(), min(0.75 * bar, 4.0))
  }

  false
}

inline fn Shelf.overlap(self, beam: Pattern, lead: Lead) -> Overlap {
  beam.overlap(lead.shift, @screen.references[lead.reference].size, @screen.min_pairs)
}

// Puts the items that pass first, and returns their number. It has no branch to mispredict.
inline fn move_to_front<T: Plain>(edit items: [T], passes: fn(T) -> Bool) -> Size {
  var front: Size = 0
  for at in 0..items.size {
    has_passed = passes(items[at])
    items.swap(front, at)
    front += Int(has_passed)
  }

  front
}

// Offers those of the contenders' positions that could both get a place and reach `bar`.
inline fn Shelf.offer_best(
  self,
  beam: Pattern,
  take contenders: List<Contender>,
  bar: F64,
  edit shortlist: Shortlist,
) {
  claim @has_added_positions(beam.size(), old shortlist, shortlist)

  contenders.truncate(
    move_to_front(edit contenders, each => each.overlap.allows(each.reach(), bar))
  )

  // The best one's year is often found in many chronologies, and then the rest needn't be scored.
  best = contenders.find_max_by(each => each.reach()) else return
  contenders.swap(0, best)
  for contender in contenders {
    invariant @has_added_positions(beam.size(), old shortlist, shortlist)

    var shifts = u64(0)
    needed = max(bar, shortlist.bar())
    for at in 0..group_size {
      shifts |= u64(contender.overlap.allows(contender.reaches[at], needed)) << at
    }

    while shifts != 0 {
      invariant @has_added_positions(beam.size(), old shortlist, shortlist)

      at = masks.first_set_bit(shifts)
      shifts = masks.clear_first_set_bit(shifts)
      for_year = shortlist.bar_for(
        @sources[contender.reference].last_ring(contender.shift + at, beam.size())
      )
      if for_year <= needed or contender.overlap.allows(contender.reaches[at], for_year) {
        @offer(beam, contender.reference, contender.shift + at, edit shortlist)
      }
    }
  }
}

// Scores a position in full, if it has enough overlap.
inline fn Shelf.offer(self, beam: Pattern, at: Size, shift: Int, edit shortlist: Shortlist) {
  claim @has_added_positions(beam.size(), old shortlist, shortlist)

  reference = @screen.references[at]
  if sliding.pairs_at(shift, beam.size(), reference.size) >= @screen.min_pairs {
    @offer_score(at, beam.size(), reference.score(beam, shift), edit shortlist)
  }
}

fn Shelf.score_all(self, beam: Track, edit shortlist: Shortlist) {
  claim @has_added_positions(beam.size(), old shortlist, shortlist)

  for at, reference in @screen.references {
    invariant @has_added_positions(beam.size(), old shortlist, shortlist)

    sliding.slide(beam, Track(reference.indexes()), @screen.min_pairs, score => {
      invariant @has_added_positions(beam.size(), old shortlist, shortlist)

      if score.t_value >= shortlist.bar() { @offer_score(at, beam.size(), score, edit shortlist) }
    })
  }
}

inline fn Shelf.offer_score(self, at: Size, size: Size, score: Score, edit shortlist: Shortlist) {
  claim if @screen.references.get(at) is some(reference)
      and score.pairs == min(size, reference.size - score.shift) - max(0, -score.shift)
      and score.pairs >= @screen.min_pairs {
    @has_added_positions(size, old shortlist, shortlist)
  }

  shortlist.offer(@sources[at].candidate(score, size))
}

// Both series lost the same number of rings at the start, so a shift counts rings too.
fn Source.last_ring(self, shift: Int, beam_size: Size) -> Int {
  // Counting back from this year puts each ring in the year of the one that it was compared with.
  claim every ring in 0..beam_size + 4 {
    result - (beam_size + 3 - ring) == @first_year + (ring + shift)
  }

  @first_year + shift + beam_size + 2 * edge_rings - 1
}

fn Source.candidate(self, score: Score, beam_size: Size) -> Candidate {
  Candidate {
    last_ring: @last_ring(score.shift, beam_size),
    chronology: @chronology,
    shared_rings: score.pairs + 2 * edge_rings,
    correlation: score.correlation,
    t_value: TValue(score.t_value),
  }
}
