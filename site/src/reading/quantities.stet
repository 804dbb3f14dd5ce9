// Multiplies a line's share, its hours and its count together into its quantity.
import ../rules/budget { Line }
import ../rules/money
import ../rules/quantity
import ./effort { Count }
import ./findings { Findings }
import ./prices
import ./shares { Share }
import ./words { Words }

pub fn settle_quantity(edit line: Line, edit words: Words, found: Findings) {
  share = scaling_share(found)
  if share is none and found.share is some(dropped) {
    words.mark(dropped.from, dropped.to, :unused)
  }

  var factors = [share?.value, found.units?.count].filter_map(factor => factor)
  if found.count is some(count) and is_for_each(edit line, count, found) {
    is_sure = count.is_plain(words, found.price) and not count.may_be_a_year(words)
    if count.value != quantity.one and not is_sure {
      line.doubts.push("I took “{words.original(count.from, count.to)}” as how many there are.")
    }

    if found.effort is not none { _ = effort.take_each(edit words) }
    factors.push(count.value)
    words.mark(count.from, count.to, :quantity)
  }

  if found.price?.unit is some(unit) {
    if found.payments_a_year() is some(times) {
      factors.push(quantity.fraction(times, 1) else panic("it's a small whole number"))
      line.doubts.push("I counted {times.with_noun(unit)} to a year.")
    } else if not is_counted(unit, found, words) {
      line.doubts.push("The price is for each {unit}, so check how many there are.")
    }
  }

  is_for_several = if found.units is some(units) {
    units.is_for_each
  } else {
    found.price?.scope is some(:for_each) and found.price?.unit is none
  }

  if is_for_several and found.count is none {
    line.doubts.push("The price is for each, so check how many there are.")
  }

  if share?.doubt is some(doubt) { line.doubts.push(doubt) }
  match found.units?.weeks {
    some(:just(weeks)) => factors.push(weeks)
    some(:all_year) => {
      factors.push(quantity.fraction(52, 1) else panic("it's a small whole number"))
      line.doubts.push("I counted 52 weeks to a year.")
    }
    none => {}
  }

  for factor in factors {
    line.quantity = line.quantity.times(factor) else {
      line.doubts.push("The quantity is too large or too fine to use.")
      return
    }
  }
}

// The share that scales the price.
fn scaling_share(found: Findings) -> Share? {
  share = try found.share

  // A total is already for just the part that's wanted.
  if found.price?.scope == some(:for_all) { return none }

  // So are hours, and months of effort, as in "1.2 calendar months (10%)".
  has_hours = found.units is not none and found.price?.unit is none | some("hour")
  is_in_the_time = (found.effort is not none and not found.schedule.is_each_summer)
    or (has_hours and share.kind == :of_time)
  if is_in_the_time and share.value != quantity.one { none } else { share }
}

// "200 soil samples" counts a price by the sample, but "2 undergrads" doesn't count one by the day.
fn is_counted(unit: Str, found: Findings, words: Words) -> Bool {
  if found.units is not none { return true }
  count = found.count else return false
  unit is "person" | "head" | "unit" | "item" | "piece"
    or prices.singular(words.at(count.to + 1)) == unit
}

// "3 laptops, $4,500" is taken as $4,500 in all, but "2 postdocs, $60,000" as $60,000 each.
fn is_for_each(edit line: Line, count: Count, found: Findings) -> Bool {
  if count.value == quantity.one { return true }

  // Hours in a week are usually one person's, but "400 hours" may well be everyone's.
  if found.units is some(units) and not units.is_for_each {
    line.doubts.push(
      if units.weeks is none {
        "I took {units.count} {found.price?.unit else "unit"}s as the total for all {count.value}."
      } else {
        "I took the hours as for each of the {count.value}."
      }
    )
    return units.weeks is not none
  }

  price = found.price else return true
  if price.scope == :for_each { return true }
  if price.scope == :for_all { return false }
  is_each = price.scope == :implied_each or found.is_for_people
  if price.scope == :unsaid or found.basis == some(:total) {
    whom = if is_each { "each of the" } else { "all" }
    line.doubts.push(
      "I took {money.short_text(price.amount.units)} as the price for {whom} {count.value}."
    )
  }

  is_each
}
