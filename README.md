# Grant Budget Recutter

This is a page for a grants office. Researchers send the office budget lines such as "half a
technician for eighteen months starting in March". The page reads those lines, applies the raises,
benefits and overhead, and sets them out in the funder's categories. It gives one table by project
year and one by fiscal year, with the working for every figure, and redoes both when the start date
slips.

It runs in the browser, with no server, and keeps one budget in the browser's storage.

## Starting it

You need Stet, the language that it's written in. Run this in the project's folder, and open
http://127.0.0.1:8080.

    stet run --watch

## Recutting a budget

The page opens with an example, and **New** starts a budget of your own with the same rules. The
four tabs go in the order of the work.

1. In **Lines**, paste one cost to a line. Each reading highlights the words that it came from, and
   lists its guesses. Confirm it or edit it, since only confirmed lines count.
2. In **Rules**, enter the funder's categories, with their benefits, exclusions and caps, which of
   them are pay, and any salary cap. Enter the university's overhead rate, fiscal year, raise dates
   and usual pay, with the month that pay is quoted as of. The rates that come with the page are
   samples, so replace them. Turn on **Whole dollars** if the form takes no cents.
3. In **Recut budget**, you have a timeline, the two tables and their person-months. Pick any figure
   to read its working. Drag the start date to see what moves, and what that costs.
4. In **Justification**, the working is written out to copy, print or download.

**Save** and **Open** keep a budget as a file, and the tables download as CSV.

### An example

The example runs for 36 months from September 2027. If another budget is open, press **Example**.

1. In Lines, two readings are waiting. Press **Confirm** on Technician and on Publication fees.
2. Go to Recut budget. The Total rows of the two tables have these figures.

   | Year 1     | Year 2     | Year 3     | Total      |
   |------------|------------|------------|------------|
   | 299,827.58 | 335,392.59 | 144,448.56 | 779,668.73 |

   | FY 2028    | FY 2029    | FY 2030    | FY 2031   | Total      |
   |------------|------------|------------|-----------|------------|
   | 215,348.90 | 330,928.29 | 176,982.90 | 56,408.64 | 779,668.73 |

3. Under **Starts**, choose December. Both tables now come to $733,593.82. The spectrometer was
   quoted for November 2027, so it stayed there, and the page has one warning:

   > Spectrometer: $48,000.00 falls before the project starts, and is left out of both tables.

## What's proved

These hold for every budget, unless working it out ends in an error such as an overflow. Each starts
from the lines as they were confirmed, so a line that was misread or wrongly edited is costed
exactly, and is still wrong. The names in brackets say where the claims are. [The rules](#the-rules)
explain the terms, and [Limits](#limits) says what can still go wrong.

**The tables**

- Both tables add up to the same total, to the cent. So does each of their other rows, including
  person-months and pay above the cap. Each cell is what was charged in its months, and each table's
  years cover the project with no gap or overlap. (`tables_of`)
- Every column adds up, including the column of totals. Lines make their category, categories and
  benefits make the direct costs, and those and overhead make the total. Person-months add up too.
  Every category has one row, as does every confirmed line in one. (`tables_of`, columns.stet)
- No cost is dropped or counted twice. Each month of a confirmed line is charged once if it's inside
  the project, and counted as left out if it isn't. An unconfirmed line is never charged. Nor is one
  that has no category, price or months, or whose price times its quantity would pass a billion
  dollars after raises. (`recut`, `outlays_of`, `omission`)
- A line costs just what it should in each month. That's its quantity, times what's worked, at that
  month's price, and its benefits are their rate times that. It's the line's running total that's
  rounded, so a sum, or a line that no raise or cap affects, comes to what a calculator gives.
  Person-months are rounded the same way, to hundredths. (`spread`, exact_cost.stet)
- A sum for a project year, or for a part of one, is charged in full whenever the project reaches
  that year, even if the year is short. A price by the year or the month is charged for just the
  months that there are. (`a_project_year_is_its_column`, `a_sum_for_a_year_is_charged_in_full`)

**Overhead**

- Overhead never touches an excluded cost, or the part above a cap, and all the rest bears it. A
  project year's overhead is the rate times what's eligible in it, rounded once. (`recut`)
- A cap covers all that one payee gets in a category over the whole project, and is used up in date
  order. (`recut`, `Line.payee`)
- Renaming a line never splits a cap that you chose to share. (`save_line`)

**Pay and effort**

- Only raises after the month that pay is quoted as of change what a line costs. Each of those
  applies in a category that gets raises, except to a sum that's given as a total. They compound,
  each is rounded to the cent, and no rate of pay ever falls. (`earlier_raises_change_no_cost`,
  `recut`)
- No line of pay is charged pay, benefits or overhead on salary above the cap. By the end of any
  month, it has cost at most a twelfth of the cap for each person-month worked, to the nearest cent.
  The rest is its pay above the cap. This is proved for one line at a time.
  (`nothing_is_charged_above_the_cap`, `spread`, `recut`)
- Summer and academic effort is only paid in its season, wherever the start is. A share of a
  nine-month salary is never paid in the summer. (`effort_is_only_paid_in_season`)
- The months of effort that a line of pay asks for are all charged, or else reported as not fitting
  or as outside the project. A longer line's short last year only asks for the effort that falls on
  its months. (`no_effort_is_lost`, `effort_outside`, `every_year_has_a_whole_season`)
- Turning a share into calendar months, or into academic months for a nine-month salary, changes
  neither the pay nor the person-months of any month. (`choosing_a_season_changes_no_cost`)

**Moving the start**

- Moving the start date moves relative items, and leaves fixed-date items in place. A relative line
  moves by just as many months. A line with fixed dates keeps its months, and its cost in each. A
  line with one fixed end keeps that end, so it gets longer or shorter.
  (`a_slip_moves_only_what_is_relative`, `a_slip_leaves_a_fixed_cost_alone`)
- The controls that move the start change no line and no rule. Those are the arrows, the month and
  the year, the slider, the likely delays and "Back to the plan". (`StartField`, `SlipPanel`,
  `desk.move_start`)

**In whole dollars**

- All the above still holds, with costs rounded as [Whole dollars](#whole-dollars) says.
- No sum of money in either table has cents. (`no_cost_has_cents`)
- A line's figure is less than a dollar from what it is in cents, for a year, for the project or for
  any other run of months. (`no_line_moves_by_a_dollar`, `no_months_move_by_a_dollar`)
- A single purchase goes to the nearest dollar, and half a dollar goes up.
  (`a_sum_goes_to_the_nearest_dollar`)
- The switch changes nothing else in the budget, so turning it off brings back every figure.
  (`WholeDollars`, `desk.set_precision`)

**Pasting, confirming and editing**

- Each pasted line that isn't blank gives one reading, which waits to be confirmed. It has a guess
  if any of its words are marked as unused. (`read_lines`)
- Confirming in bulk passes over every line that has a guess. It also passes over one that can't be
  costed, has effort that doesn't fit, has one overhead cap for several, or has another line beside
  it in a capped category. It confirms all the rest, and changes nothing else.
  (`confirm_clear_lines`)
- Replacing the categories leaves every line to be confirmed again, and keeps it under its
  category's name if the new ones have it. (`replace_categories`)
- Saving an edit replaces no line but the one that the editor showed. If another tab has changed or
  removed that, the edit is added as a new line. (`save_line`)

The proofs end at the figures. They say nothing of how those and the warnings are drawn or exported,
and they trust the browser's storage and the JavaScript that the compiler writes.

Two more rules are checked as the page runs. Any other edit that would move the start is refused
(`desk.change`), which leaves Undo, Redo, New, Open and Example to put a whole budget in place. A
file or a stored budget is refused if it breaks a limit or repeats an id.

## What's only tested

- What pasted words mean is tried on generated lines. That takes in a line's price and dates,
  whether it's a salary, which words go unused, which lines are blank, and the rest of
  [How a line is read](#how-a-line-is-read).
- A pasted salary never has a year's pay in one month. A yearly cost that isn't a salary is never
  less than its price, or a share that's written out, without a guess. Both are tried on generated
  lines, and rest on the reader's telling a salary from a sum.
  (repeats.tests, yearly_costs.tests)
- What Edit's fields make of a line is tested, including choosing a season or taking it away, the
  payee, months that are set by hand, and a price's cents while whole dollars are on.
- Each control picks the month that it says, the editor passes on the line that it showed, and the
  bulk button does nothing but confirm.
- The page's build agrees with the plain one, as it once didn't. Both read 2,000 drawn lines, and
  must give the same readings. The page's tables for those, and for some 200 drawn budgets, must
  match an exact model to the cent, and its exports must match the plain build's. (builds.tests)
- Budgets that earlier releases saved still open, with the same readings and figures, and with the
  right lines taken as salaries. (old_files.tests, files.tests)
- An explanation's parts add up to its figure. What a slip is said to cost, leave out or squeeze is
  only tested too.
- So are which names count as the same, what the years are called, the order of the rows, and where
  a line goes when no new category has its old one's name.
- So are the warnings for effort on a line that isn't pay, and for a share with no academic months.
- So are Undo, the wording of the warnings, and all that the page draws, saves and exports.

## The rules

These add to the proved rules above. Where the brief is silent, an office is likeliest to want four
of them otherwise: a fixed-date cost outside the project, a cap for each payee, the month that pay
is quoted as of, and a month with no year.

### Dates and slips

- Costs go by whole months, in US dollars. A project year is twelve months from the start, and the
  last may be short. A fiscal year is named for the year that it ends in.
- **A fixed-date cost that ends up outside the project** stays where it is, and is left out of both
  tables. The page and its exports say which line and how much.
- **Beside a likely delay** is how much more it would leave out, which is the rise in the warnings'
  amounts, benefits included. It names a line that a fixed end would cut short, and one that it
  would squeeze, which means that more of its effort wouldn't fit. It also names a line whose short
  last year would have fewer months in season.
- **Setting either end of a line by hand,** in Edit, keeps both as they're shown. Any other edit
  leaves the line to follow its words.

### Salaries and effort

- **Pay is quoted as of a month,** which is in Rules, and is the same for pasted and usual pay. A
  yearly raise that began earlier still falls on its later anniversaries. New sets it to the present
  month, and moving the start never changes it.
- **A yearly salary is for nine months or twelve,** and a month's pay is a ninth or a twelfth of it,
  after raises. A monthly price is a month's pay.
- **A share** is some of a person's time, such as half. A share of a nine-month salary is that share
  of each academic month, and has a warning if its line has none.
- **Effort** is so many summer months (June to August), academic months (September to May) or
  calendar months, for each person. It's for each twelve months of the line, or for the whole line
  if that's shorter, and falls evenly on the line's months in that season. Seasons stay on the
  calendar when the start moves.
- **A person works at most one person-month in a month.** Effort that doesn't fit isn't charged, and
  a warning gives its person-months. That counts as a guess while the line waits.
- **A line of pay** is a yearly or monthly salary in a category that's marked as pay. Sums, hours
  and days aren't. Each confirmed one has its season and its person-months in both tables.

### The salary cap

The cap is on a twelve-month salary, and only bears on a line of pay. A month's pay is charged up to
a twelfth of it. Raises apply to the true salary, and never to the cap. "Pay above the salary cap"
is what the lines would cost uncapped, less what's charged, before benefits. It stands below the
total, and is no part of it.

In whole dollars, if the nearest dollar would take a line above the cap by the end of any month,
that line's running total is rounded down throughout. Its pay above the cap is rounded by itself,
the opposite way to its pay. So that's under a dollar from what it is in cents, and a salary that's
within the cap has none.

### Choosing a season in Edit

Edit has the appointment, season and effort for a yearly or monthly price, in a category that's pay
or gets raises, or for a line that already has them.

Giving a share a season turns it into months, and taking the season away turns it back. They're the
months of a year, or of the line if that's shorter, so half of six months is 3. Set the dates first,
since changing them afterwards keeps the months. Whole people get all the months, unless the season
has too few, and then you enter them.

To keep its cost, a share of a nine-month salary becomes academic months even if you choose calendar
ones, unless its line has no summer, and Edit says so. Any other change of season moves the pay to
other months, which can change its cost. So can taking away summer months, since a share has no
season.

### Overhead caps and payees

Each payee has its own cap, as with "the first $50,000 of each subaward". A line's payee is its
name, until you choose another of a capped category's payees in Edit. Names aren't matched cleverly,
so "Yale subaward" and "Subaward to Yale" start as two payees. A payee that you chose keeps its name
when its line is renamed.

Lines that share a cap say so, as does a line for several, and the working names the payee. While a
capped category has several payees, each waiting line in it lists the others, and that counts as a
guess.

### Whole dollars

The switch is off at first. With it on, costs are written without cents, while prices, caps and
person-months stay as they are.

- **A line's running total is rounded,** from its own first month, to the nearest dollar, and half a
  dollar goes up. So a year's figure isn't always the nearest, and $2,499.50 once a year is 2,500,
  2,499 and 2,500.
- **Benefits and overhead are on the rounded figures,** so that a calculator can check the form. In
  the working, each category's overhead is the rate on its own eligible costs, and any dollars left
  over are shown as "Rounding".
- **Rounding never takes a running total past a cap.** An overhead cap of $50,000.50 leaves $50,000
  eligible.

### Saved budgets

- **New, Open and Example ask first** if they'd lose a line, a title or a rule of your own. The
  month that pay is quoted as of counts as one, unless it's the present month or the example's.
- **A budget that an earlier version saved** keeps its figures. A line that was read then keeps its
  months, and a share stays a share. If the budget has no month that pay is quoted as of, it gets
  every raise until you set one. If it was saved without the switch for whole dollars, that's off.
- **In one from before there were person-months,** the categories that get raises are marked as pay.
  Its yearly and monthly prices are twelve-month salaries, unless their words give hours, days or
  the like, or they're under $100 a month, as hours that were entered by hand are. Check any day
  rate that was entered by hand.

### How a line is read

Any word that went into neither the line's name nor its reading is shown as unused. The name is the
first run of words that the reading didn't take. Only plain punctuation and these words may pass in
silence: a, an, the, of, for, at, is, costs, costing, about, around, roughly, approx, I, we, need,
want, buy and hire.

**Dates**

- **A month with no year,** such as "March", is the next one from the start date, and is fixed. The
  reading says so, and Edit can tie it to the project instead.
- **"Year 3"** is the table's Year 3, even if it's short. "The final year" is the table's last, and
  "the last two years" are its last two. A year that the project doesn't reach is twelve months, and
  is left out with a warning. These follow a change of length, as do "the last six months" and "the
  second half of the project", and "FY29" follows a change of fiscal year. The line stays confirmed,
  and nothing but its months changes. "For 3 years" and "months 25-36" are just that many months.
  "Postdoc $60,000 in year 3" is taken as a year's pay, as a guess, so a short year has only some of
  it.
- **After one "FY" or "fiscal year",** two years in a row that are joined by a dash or a slash are
  the one fiscal year that ends in the second, as a guess. So "FY 2029-30" is FY 2030. Any other
  range is whole fiscal years, from the first to the last, as are "FY 2029-2031", "FY 2029 to 2030"
  and "FY2029-FY2030". A year that's left over, as in "FY 2029 and 2030", is unused. "Fiscal years",
  in the plural, isn't understood, and is a guess.
- **A part of a year,** such as "the first quarter of year 1", is months. In a short year it's that
  part of what there is, with every month that it touches. One that can't be placed, such as "the
  fall quarter", is unused. Neither scales the price.
- **A wait,** such as "six months after the start" or "starting 6 months in", begins the line in
  project month 7, so it moves with the start. "Year 2 onward" runs to the end.

**Quantities**

- **A rate,** such as "rising 5%", "fringe 30%" or "10% discount", is unused, since rates come from
  the rules. "25% FTE", "half a" and "10% of $150k" are shares. A percentage that could be either is
  always a guess. It's taken as a share, unless it follows the price among unknown words.
- **Hours are multiplied out.** "10 hrs/week for 30 weeks" is 300 hours, and with no weeks given
  there are 52 to a year. "2 undergrads, 400 hours each" is 800 hours, and with no "each" it's 400,
  as a guess. "Half-time" beside the hours is unused, and doesn't halve them.
- **A count** is clear before a plural, beside an x, or as in "trips, 2 at $900 each". Any other,
  such as "grade 7" or "12 x $500 a month", is a guess. A year that's left over is unused.

**Salaries and sums**

- **The appointment** is nine months if "nine-month", "9-month" or "academic-year" describes a
  salary, and twelve for "twelve-month" or "12-month". Those never say when the line runs. With
  neither, a yearly salary is for nine if the effort is summer or academic, as a guess, and
  otherwise for twelve. Usual pay is always for twelve. A "12-month postdoc" still lasts twelve
  months, and a "12-month appointment" with no months of effort is taken as the salary's. Both are
  guesses.
- **After a salary's name or its yearly price,** "9-month" and "9 month" are the appointment, and
  likewise for twelve. That's a guess, unless it's hyphenated, stands by itself, and the line says
  "salary". A bare "9 months", "12 months" or "9 mo" there could be either, so it's a length, as a
  guess. So is "9 month" after a monthly price, or before a noun. "For 9 months" is a length, and no
  guess.
- **Months of effort** are "2 summer months", "a month of summer salary", "2.25 academic months" and
  the like. "Person-months" and "2 months a year" are calendar months. A line has one effort, so a
  second, or a share beside it, is unused. So is effort beside a sum or counted hours. A price by
  the hour, day, week or semester is no salary.
- **A yearly price that's no salary** isn't scaled by months of effort, which are unused. So
  "Fieldwork, one month a year, $6,000 per year" is $6,000 a year. That's so in any category that
  isn't pay and gets no raises, unless the line says "salary". With no category, the months are taken
  as a salary's, as a guess. They still count a price by the month, the week or the semester. A
  share that's written out, as in "50% of $6,000 a year", still scales the price, and is no guess.
- **A salary for "each summer"** or "every summer" is that share of three summer months, so "50%
  effort each summer" is 1.5. It runs for the summers named, or else for the project. If a salary
  repeats in any other month or season, only the first is costed, as a guess, so give each later one
  a line. Beside months of effort, such a repeat is unused instead. A salary in a month with no year
  is that one month. Hours, days or weeks beside a yearly salary of $1,200 or more are unused.
- **A sum that repeats,** such as "$5,000 each summer", is paid in full each time. So is a price
  "once a year", and a yearly one that's in no category for people and isn't called a salary. An
  amount with no "a year" or "a month" is a sum too, unless the line has a share of someone's time or
  says "salary". Then it's a guess. It's a sum if "each summer" or the like comes straight after it,
  and otherwise a year's pay. So check "PI, 50% effort at $300,000 each summer", which is a sum.

**Other guesses**

- A time that may describe the person, as in "second-year student", is a guess. So is a price by the
  month or the year that begins or ends partway through a month, which counts in full. So are a
  yearly cost that isn't a salary and lasts under a year, and another currency, which isn't
  converted. So is "total" or "subtotal" before the price, since that line may repeat others.
- **A line that loses its category,** because that was removed or no new one has its name, is filed
  by its words. If those wouldn't have given its old category, that's a guess, which names the old
  one.
- **A line keeps the figures that it got when it was pasted,** but for months that follow. Until
  it's confirmed, it says so if its words would now give others, and that counts as a guess.

## Limits

A project lasts up to ten years, and dates are from 2000 to 2099. Stet's pages are experimental, and
this one has only been tried in Chromium. The limits below could put a wrong figure or reason on a
form, so check for them.

**A line can be misread with no guess.** The reader only knows common English phrasings, which is
why you confirm each line.

- Words in the name change nothing. Common ones that bear on a cost, such as "including", "part-time"
  and "summer", are shown as unused even there. But "Postdoc on reduced pay, $60,000 a year" is
  costed in full, so read the name too.
- A word can be read in a sense that wasn't meant, as these are.

  | The words                                        | How they're read          |
  |--------------------------------------------------|---------------------------|
  | 10x Genomics kits at $3,000                      | ten kits                  |
  | Monthly fieldwork, $6,000 in year 1              | $6,000 a month            |
  | Annual meeting, $7,500 over 3 years              | $7,500 a year             |
  | Software license, 12 months at $99               | $99 in all                |
  | Freezer discount, ($1,000) in March 2028         | a cost of $1,000          |
  | 0.5 FTE, $26,000 a year                          | half of $26,000           |
  | 4 nurses, 2 FTE at $80,000 a year                | 8 FTE                     |
  | 2 summer months of nine-month salary, $26,000    | two ninths of $26,000     |
  | Analyst, 6 person-months for the whole project   | six in each year          |
  | Hire a postdoc by March 2028 at $5,000 a month   | that one month            |
  | Summer 2028-2030, with no "each"                 | 31 months in a row        |
  | Tuition $12,000 a year, 2028-2029                | two calendar years        |
  | 3/1/28                                           | March 2028, never January |

- The category goes by its words alone, so "Server hosting" is equipment, and bears no overhead.
  "Postdoc health insurance, $6,000 a year" is a salary, so it gets raises, benefits and
  person-months, and fewer months cut it down.
- A waiting line keeps its category when a category's words change.
- A line that an earlier version read doesn't gain the guesses that were added since, and one that's
  confirmed is never read again.

**Hours and weeks can be costed otherwise than you'd expect.**

- Hours that are given once get no raises. "Undergrad, 400 hours at $18/hr in year 3" is $7,200.00
  under the example's rules, where "400 hours a year" is $7,678.00.
- Hours that are entered by hand under pay count as people, so 400 at $18 a year are 4,800
  person-months a year. Set Appointment to "No salary" to stop that.
- Outside pay, "Fieldwork, 3 weeks at $6,000 a year" is three times that price, with a guess.

**Caps and effort go by the line, and not by the person.**

- Two lines for one person aren't added up. Together they can pass the salary cap, or twelve months
  in a year, with no warning.
- Pay that's given as a sum, or in hours or days, is charged in full, and no warning mentions the
  salary cap.
- A share doesn't remember how many people it was. Take the season from two people for 6 months a
  year, and they come back as one for 12.
- Changing a line's payee leaves behind a line that shared its cap, with no warning.

**A slip doesn't always say what it loses.**

- The months that a line with a fixed end loses don't count as left out. The warnings give no amount
  for them, even if it loses them all, and a likely delay just names the line.
- A longer line's short last year gets the effort that falls on its months, so one that ends in June
  has a third of its summer effort. A delay can take a whole summer from it, and the tables have no
  warning of that.
- A likely delay nets what it would leave out against what it would bring in, so it can drop a
  purchase and not say so.
- A slip that moves a summer's pay past the project's end can be explained as "higher pay". The
  amount and the warnings are right.
- "Every October" is pinned to its first October. An earlier start gains no October before that, and
  has no warning. A start after it has a warning that it's left out, though every year has one.
- The count on the Recut budget tab passes over a line whose effort outside the project costs
  nothing, though that line has a warning.

**Whole dollars can be a little off.**

- Each line's benefits are rounded alone, so many lines can together be some dollars from the rate
  times their pay. Categories, benefits, overhead and totals can be more than a dollar from what
  they are in cents. So can the amounts in a warning or a slip, which include benefits.
- The salary cap holds for a line's running total, so a year taken alone can be under a dollar over
  it. A month each year at a cap of $221,900, which is $18,491.67, is $18,491 in the first year and
  $18,492 in the next. The project's total can be over it too, if the line began before the project.
- A line's pay and its pay above the cap can together be a dollar from what it would show with no
  cap.

## Working on the code

    stet test           # runs the tests, some of them in Chromium
    stet test --js      # runs the plain tests as JavaScript too, which is worth it after an upgrade
    stet prove          # proves the claims
    stet release        # writes the site to site/dist

The code is all in site/src, where desk.stet holds the open budget and views/ draws it.

- **reading/** turns words into lines. reader.stet has the steps in order, and salaries.stet decides
  whether a line is a salary.
- **rules/** has the stages and the claims, with no vars or views. costing.stet turns a line into an
  *outlay* for each month, overhead.stet makes each of those a *charge*, and tables.stet adds the
  charges up. guesses.stet lists the kinds of guess, and shares_and_months.stet has Edit's change of
  season. pay_rules.stet has the claims on the salary cap and on effort, and dollar_rules.stet those
  on whole dollars.
- **writing/** turns figures into words. gaps.stet says what the tables leave out.

exact_cost.stet, model.tests and the spec functions say over again what the code should give. Don't
merge them with it, or one slip would change both.

The tests share their helpers through visits.tests for the page, reading/pasting.tests for the
reader, and rules/samples.tests for budgets. When what's saved changes, add a budget from the version
before, as releases.tests says.

In the page's build, Stet 56 takes `none == some(:all_year)` as true, where the variant also has a
case that holds a value. Compare such an optional with `is`.

The page uses Stet's look, data_table, sortable, undo, uploads, icons, dialog, menus, tabs, toasts,
tooltips and shortcuts. Two parts that might have fitted were left. The categories are a sortable
list of fields and not a data_table, since their order is the funder's and is set by dragging. A
line's category and its payee are plain selects and not comboboxes, since there are only a few of
each.
