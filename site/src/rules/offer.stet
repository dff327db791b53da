// A regrouping that may be shown to the parent. The search can propose anything, but the page
// only shows and applies an Offer, and there's no way to make one that breaks these claims.
import fields
import ./board { Board }
import ./layout { Layout }
import ./phrases { Phrase }
import ./protection { honors_protection, keeps_protection }
import ./steps { Pace }
import ./tally { Tally, daily_tally, ms_for_once, ms_in_a_day, over_a_day, phrase_tally }

pub type Offer {
  pub readonly before: Board,
  pub readonly after: Board,
  pub readonly phrases: List<Phrase>,
  pub readonly pace: Pace,
  pub readonly day_before: Tally,
  pub readonly day_after: Tally,
}
  // No word moves from its learned position.
  claim @after.grid == @before.grid
  claim @day_before.is_day_of(Layout(@before), @phrases, @pace.passes)
  claim @day_after.is_day_of(Layout(@after), @phrases, @pace.passes)
  // The total wait for the phrases is lower.
  claim over_a_day(Layout(@after), @phrases, :waits) < over_a_day(Layout(@before), @phrases, :waits)
  // The saving isn't eaten up by extra presses, or by misses that cost more.
  claim ms_in_a_day(Layout(@after), @phrases, @pace) < ms_in_a_day(Layout(@before), @phrases, @pace)
  // A word that's in no phrase may still be urgent one day, so none is buried to speed up the rest.
  claim Layout(@after).longest_wait() <= Layout(@before).longest_wait()
  // The stars and locks stay. No urgent word is slower, and no locked group has changed.
  claim honors_protection(@before, @after, @pace)

pub fn Offer.check(before: Board, after: Board, phrases: List<Phrase>, pace: Pace) -> Offer? {
  claim if result is some(offer) {
    offer.before == before
      and offer.after == after
      and offer.phrases == phrases
      and offer.pace == pace
  }

  // Nothing is refused without a reason.
  claim if after.grid == before.grid
      and over_a_day(Layout(after), phrases, :waits) < over_a_day(Layout(before), phrases, :waits)
      and ms_in_a_day(Layout(after), phrases, pace) < ms_in_a_day(Layout(before), phrases, pace)
      and Layout(after).longest_wait() <= Layout(before).longest_wait()
      and honors_protection(before, after, pace) {
    result is not none
  }

  if after.grid != before.grid { return none }
  (day_before, day_after) = (
    daily_tally(Layout(before), phrases, pace.passes),
    daily_tally(Layout(after), phrases, pace.passes),
  )
  if day_after.planned.waits >= day_before.planned.waits { return none }
  if day_after.ms(pace) >= day_before.ms(pace) { return none }
  if Layout(after).longest_wait() > Layout(before).longest_wait() { return none }
  if not keeps_protection(before, after, pace) { return none }
  Offer { before, after, phrases, pace, day_before, day_after }
}

pub fn Offer.ms_saved(self) -> Int {
  claim result > 0
  claim result
    == ms_in_a_day(Layout(@before), @phrases, @pace) - ms_in_a_day(Layout(@after), @phrases, @pace)

  @day_before.ms(@pace) - @day_after.ms(@pace)
}

// The squares whose words change color.
pub fn Offer.repainted(self) -> List<Int> {
  claim every square: Int {
    result.has(square)
      == (@before.grid.has_word(square) and @before.paints[square] != @after.paints[square])
  }

  @before.grid.filled().filter(square => @before.paints[square] != @after.paints[square])
}

// Whether any group that stays has a different turn.
pub fn Offer.is_reordered(self) -> Bool {
  @before.order.any(paint => {
    @after.order.has(paint) and @after.turn_of(paint) != @before.turn_of(paint)
  })
}

// How long one phrase takes to say, before a regrouping and after it. `index` is its position in
// the offer's phrases.
pub data Change { index: Int, phrase: Text, times: Int, ms_before: Int?, ms_after: Int? }
pub Change is fields.Fields

pub fn Change.is_slower(self) -> Bool {
  // Any loss counts, however small.
  claim result == (@ms_before is some(before) and @ms_after is some(after) and after - before >= 1)

  @ms_before is some(before) and @ms_after is some(after) and after > before
}

// The phrases that take longer after the regrouping. If there are none, the page says so.
pub fn Offer.slowed_phrases(self) -> List<Text> {
  claim every phrase in @phrases {
    if @slows(phrase) { result.has(phrase.text) }
  }

  claim every text in result {
    any phrase in @phrases { phrase.text == text and @slows(phrase) }
  }

  @changes().filter(change => change.is_slower()).map(change => change.phrase)
}

spec fn Offer.slows(self, phrase: Phrase) -> Bool {
  ms_for_once(Layout(@after), phrase, @pace) > ms_for_once(Layout(@before), phrase, @pace)
}

pub fn Offer.changes(self) -> List<Change> {
  claim result.size == @phrases.size
  claim every i, phrase in @phrases {
    result[i].index == i
      and result[i].phrase == phrase.text
      and result[i].times == phrase.times
      and (result[i].ms_before else 0) == ms_for_once(Layout(@before), phrase, @pace)
      and (result[i].ms_after else 0) == ms_for_once(Layout(@after), phrase, @pace)
      and result[i].is_slower() == @slows(phrase)
  }

  (before, after) = (Layout(@before), Layout(@after))
  List.filled_by(@phrases.size, index => Change {
    index,
    phrase: @phrases[index].text,
    times: @phrases[index].times,
    ms_before: ms_to_say(@phrases[index], before, @pace),
    ms_after: ms_to_say(@phrases[index], after, @pace),
  })
}

fn ms_to_say(phrase: Phrase, layout: Layout, pace: Pace) -> Int? {
  // A phrase has a time just when one of its words is on the board.
  claim (result is not none) == any part in phrase.parts { part is :square(_) }
  claim (result else 0) == ms_for_once(layout, phrase, pace)

  if not phrase.can_be_said() { return none }
  phrase_tally(layout, phrase, pace.passes).ms(pace)
}
