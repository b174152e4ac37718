// Compares a triangle with a plain list of what happened in which month, through any series of
// calls. The model works out each cell from the spec's words, and shares no code with the package.
import time
import triangles { Amount, BadDiagonal, Behind, Cell, Form, Grain, Period, TooFine, Triangle }
import ./helpers { Usd }

// The model counts in whole numbers, which stand for cents of money or for eighths in a float.
// Small numbers of eighths add without rounding, so every type has one right answer.
trait Counted: Amount { of_count(count: Int) -> Self uses nothing }

Int is Counted {
  fn of_count(count: Int) -> Int { count }
}

Usd is Counted {
  fn of_count(count: Int) -> Usd { Usd.units(count) }
}

F64 is Counted {
  fn of_count(count: Int) -> F64 { F64(count) / 8.0 }
}

// Months are counted from January 2000.
data Event { origin: Int, calendar: Int, amount: Int }

// The groups that began from the month `start` on have been followed in each month before `end`.
// If it was combined since its latest diagonal came, some of its branches may have stopped sooner.
data Model {
  width: Int,
  form: Form,
  start: Int,
  end: Int,
  events: List<Event> = [],
  branches: List<Branch> = [],
}

data Branch { start: Int, end: Int }

fn Model.first(self) -> Int { @start / @width }

fn Model.next(self) -> Int {
  if @end == @start { @first() } else { (@end - 1) / @width + 1 }
}

fn Model.period(self, number: Int) -> Period {
  match @width {
    1 => Period.month(2000 + number / 12, number % 12 + 1)
    3 => Period.quarter(2000 + number / 4, number % 4 + 1)
    else => Period.year(2000 + number)
  }
}

fn Model.amount(self, origin: Int, calendar: Int) -> Int {
  @events.sum(event => {
    is_counted = match @form {
      :increments => event.calendar / @width == calendar
      :running_totals => event.calendar / @width <= calendar
    }

    if event.origin / @width == origin and is_counted { event.amount } else { 0 }
  })
}

fn Model.cell<T: Counted>(self, origin: Int, calendar: Int) -> Cell<T> {
  if origin < @first() or calendar < origin { return :outside }
  var seen = 0, unseen = 0
  for began in origin * @width..(origin + 1) * @width {
    for month in max(began, calendar * @width)..(calendar + 1) * @width {
      if began >= @start and month < @end { seen += 1 } else { unseen += 1 }
      unseen += @branches.count(branch => began >= branch.start and month >= branch.end)
    }
  }

  if seen == 0 { return :future }
  amount = T.of_count(@amount(origin, calendar))
  if unseen > 0 { :partial(amount) } else { :observed(amount) }
}

type Count = Int where 1 <= it <= 9
type MonthOffset = Int where 0 <= it <= 60
type Lead = Int where -2 <= it <= 2

type Step =
  | grow(count: Count, seed: u8)
  | convert(Form)
  | coarsen(Grain)
  | trim(month: MonthOffset, is_last_day: Bool)
  | combine(months: Count, lead: Lead, seed: u8)

fn grow<T: Counted>(edit triangle: Triangle<T>, edit model: Model, seed: Int) {
  next = model.next()
  ends = model.branches.map(branch => branch.end) + [model.end]
  if model.end > model.start and ends.any(end => end % model.width != 0) {
    values = List.filled(next - model.first() + 1, T.of_count(0))
    expect triangle.add_diagonal(model.period(next), values) fails BadDiagonal(reason)
      and reason == :after_partial(model.period(next - 1))
    return
  }

  var values = List<T>()
  model.end = (next + 1) * model.width
  model.branches.clear()
  for origin in model.first()..=next {
    amount = (seed + origin * 31 + next * next) % 23 - 8
    model.events.push(Event {
      origin: (origin + 1) * model.width - 1,
      calendar: model.end - 1,
      amount,
    })

    values.push(T.of_count(model.amount(origin, next)))
  }

  triangle.add_diagonal(model.period(next), values)
}

fn trim<T: Counted>(edit triangle: Triangle<T>, edit model: Model, month: Int, is_last_day: Bool) {
  whole = time.YearMonth { year: 2000 + month / 12, month: month % 12 + 1 }
  triangle = triangle.as_of(if is_last_day { whole.last_day() } else { whole.first_day() })
  while model.end > model.start and model.end > month + if is_last_day { 1 } else { 0 } {
    model.end = max(model.start, (model.next() - 1) * model.width)
    model.branches.clear()
  }

  end = model.end
  model.events.retain(event => event.calendar < end)
}

// Whether a calendar period that one has added is in the other's future, unless the other only
// starts after the last month that this one counts.
fn Model.is_ahead_of(self, other: Model) -> Bool {
  if other.end == other.start and other.start > @end - 1 { return false }
  calendars = List.filled_by(@next() - @first(), offset => @first() + offset)
  calendars.any(calendar => other.cell<Int>(other.first(), calendar) is :future)
}

// Combines it with a branch that has been followed in the months start..end.
fn combine<T: Counted>(edit triangle: Triangle<T>, edit model: Model, branch: Branch, seed: Int) {
  var other = Model { width: 1, form: model.form, start: branch.start, end: branch.start }
  var months = Triangle<T>.new(other.period(branch.start), model.form)
  for _ in branch.start..branch.end { grow(edit months, edit other, seed) }
  other.width = model.width
  added = months.coarsened(triangle.first.grain)

  if model.is_ahead_of(other) or other.is_ahead_of(model) {
    expected = Behind {
      missing: model.period(min(model.next(), other.next())),
      latest: model.period(max(model.next(), other.next()) - 1),
    }

    expect triangle.combined_with(added) fails Behind(refusal) and refusal == expected
    expect added.combined_with(triangle) fails Behind(refusal) and refusal == expected
    return
  }

  expect added.combined_with(triangle) == triangle.combined_with(added)
  triangle = triangle.combined_with(added)
  begun = [Branch { start: model.start, end: model.end }, branch].filter(one => one.end > one.start)
  model.start = min(model.start, branch.start)
  model.end = begun.map(one => one.end).max() else model.start
  model.branches.extend(begun)
  model.events.extend(other.events)
}

fn take_step<T: Counted>(edit triangle: Triangle<T>, edit model: Model, step: Step) {
  match step {
    :grow(count, seed) => for _ in 0..count { grow(edit triangle, edit model, seed) }
    :trim(month, is_last_day) => trim(edit triangle, edit model, month, is_last_day)
    :combine(months, lead, seed) => {
      end = model.end + lead
      combine(edit triangle, edit model, Branch { start: max(end - months, 24), end }, seed)
    }
    :convert(form) => {
      triangle = if form is :increments {
        triangle.to_increments()
      } else {
        triangle.to_running_totals()
      }

      model.form = form
    }
    :coarsen(grain) => {
      width = match grain {
        :month => 1
        :quarter => 3
        :year => 12
      }

      if width < model.width {
        expect triangle.coarsened(grain) fails TooFine { .. }
      } else {
        triangle = triangle.coarsened(grain)
        model.width = width
      }
    }
  }
}

fn expect_same<T: Counted>(triangle: Triangle<T>, model: Model) {
  expect triangle.form == model.form and triangle.size() == model.next() - model.first()
  expect triangle.grand_total() == T.of_count(model.events.sum(event => event.amount))
  for origin in model.first() - 1..=model.next() {
    for calendar in origin - 1..=model.next() {
      expected = model.cell<T>(origin, calendar)
      age = calendar - origin
      expect triangle.at_origin_age(model.period(origin), age) == expected
      expect triangle.at_age_calendar(age, model.period(calendar)) == expected
      expect triangle.at_origin_calendar(model.period(origin), model.period(calendar)) == expected
    }
  }
}

type Start = Int where 24 <= it < 36
type Steps = List<Step> where it.size <= 8

fn follow<T: Counted>(start: Start, form: Form, steps: Steps) {
  var model = Model { width: 1, form, start, end: start }
  var triangle = Triangle<T>.new(model.period(start), form)
  for step in steps {
    take_step(edit triangle, edit model, step)
    expect_same(triangle, model)
  }
}

test "a triangle agrees with the model after every step" (start: Start, form: Form, steps: Steps) {
  follow<Int>(start, form, steps)
}

test "a triangle of money agrees with the model" (start: Start, form: Form, steps: Steps) {
  follow<Usd>(start, form, steps)
}

test "a triangle of floats agrees with the model" (start: Start, form: Form, steps: Steps) {
  follow<F64>(start, form, steps)
}

fn coarsen_each_length<T: Counted>(start: Start, form: Form) {
  var months = Model { width: 1, form, start, end: start }
  var triangle = Triangle<T>.new(months.period(start), form)
  for _ in 0..27 {
    grow(edit triangle, edit months, 5)
    expect_same(triangle.coarsened(:quarter), Model { ..months, width: 3 })
    expect_same(triangle.coarsened(:year), Model { ..months, width: 12 })
    expect triangle.coarsened(:quarter).coarsened(:year) == triangle.coarsened(:year)
  }
}

test "every first month and length coarsens as the model does" {
  coarsen_each_length<Int>(each(24..36), each(Form.all))
}

test "floats coarsen as the model does" { coarsen_each_length<F64>(each(24..36), each(Form.all)) }

// The first branch's quarters are combined with the second's, and then go through each other call.
fn combine_quarters(one: Branch, other: Branch, form: Form) {
  var model = Model { width: 1, form, start: one.start, end: one.start }
  var triangle = Triangle<Int>.new(model.period(one.start), form)
  for _ in one.start..one.end { grow(edit triangle, edit model, 5) }
  take_step(edit triangle, edit model, :coarsen(:quarter))
  combine(edit triangle, edit model, other, 11)
  expect_same(triangle, model)
  for step in [Step.coarsen(:year), :grow(1, 0), :trim(34, true), :convert(:running_totals)] {
    var next = copy triangle, expected = copy model
    take_step(edit next, edit expected, step)
    expect_same(next, expected)
  }
}

test "any two spans of months around a year's end combine as the model does" {
  start = each(30..38)
  other_start = each(30..38)
  form = each(Form.all)
  for end in start..=38 {
    for other_end in other_start..=38 {
      combine_quarters(Branch { start, end }, Branch { start: other_start, end: other_end }, form)
    }
  }
}
