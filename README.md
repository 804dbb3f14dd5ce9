# Grant Budget Recutter

A page for a grants office. It recasts a researcher's informal budget into a funder's periods and
categories, and redoes it when the start date slips. It runs in the browser, with no server, and
keeps one budget in the browser's storage. It's written in Stet, whose pages are experimental, and
it has only been tried in Chromium.

    stet run --watch    # serves it at http://127.0.0.1:8080
    stet test           # runs the tests, some of them in Chromium
    stet test --js      # runs the plain tests as JavaScript too, which is worth it after an upgrade
    stet prove          # proves the claims
    stet release        # writes the site to site/dist

## Using it

It opens with an example. **New** starts a budget of your own with the same rules.

1. **Lines.** Paste one cost to a line, such as "half a technician for eighteen months starting in
   March". Each reading highlights the words that it came from and lists its guesses. Confirm it or
   edit it. Only confirmed lines count.
2. **Rules.** Enter the funder's categories, with their benefits, exclusions and caps, which of them
   are pay, and any salary cap. Enter the university's overhead rate, fiscal year, raise dates and
   usual pay, with the month that pay is quoted as of. The rates that come with the page are
   samples, so replace them with your own. Turn on **Whole dollars** if the form takes no cents.
3. **Recut budget.** This has a timeline, the two tables and their person-months. Pick any figure to
   read its working. Drag the start date to see what moves, and what that costs. Beside a likely
   delay is how much more it would leave out, which is the rise in the warnings' amounts, benefits
   included, and any line that it would cut short or squeeze.
4. **Justification.** This is the working written out, to copy, print or download.

**Save** and **Open** keep a budget as a file, and the tables download as CSV. New, Open and Example
ask first if they'd lose a line, a title or a rule of your own. The month that pay is quoted as of
counts as one, unless it's the present month or the example's.

## Salaries and effort

- **A yearly salary is for nine months or twelve,** and a month's pay is a ninth or a twelfth of it,
  after raises. A monthly price is a month's pay. A share of a nine-month salary is that share of
  each academic month, and has a warning if its line has none.
- **Effort** is so many summer months (June to August), academic months (September to May) or
  calendar months, for each person. It's for each twelve months of the line, or for the whole line
  if that's shorter, and falls evenly on the line's months in that season. A longer line's short
  last year gets what falls on the months that it has, with no warning, so one that ends in June has
  a third of its summer effort. Seasons stay on the calendar when the start moves.
- **A person works at most one person-month in a month.** Effort that doesn't fit isn't charged, and
  a warning gives its person-months. That counts as a guess while the line waits. Each line is
  fitted by itself, so two lines for one person aren't added up.
- **A likely delay squeezes a line** if more of its effort wouldn't fit. It also names a line whose
  short last year would have fewer months in season.
- **In Edit,** the appointment, season and effort are there for a yearly or monthly price, in a
  category that's pay or gets raises, or for a line that already has them. Giving a share a season
  turns it into months, and taking the season away turns it back. They're the months of a year, or
  of the line if that's shorter, so half of six months is 3. Set the dates first, since changing
  them afterwards keeps the months. Whole people get all the months, unless the season has too few,
  and then you enter them. A share doesn't remember how many people it was: two for 6 months a year
  come back as one for 12.
- **Calendar months keep a share's cost,** and so do academic months for a nine-month salary. A share
  of a nine-month salary becomes academic months even if you choose calendar ones, unless its line
  has no summer, and Edit says so. Any other change of season moves the pay to other months, which
  can change its cost. So can taking away summer months, since a share has no season.
- **A line of pay** is a yearly or monthly salary in a category that's marked as pay. Sums, hours
  and days aren't. Each confirmed one has its season and its person-months by project year and by
  fiscal year, in hundredths that are rounded by the running total.
- **The salary cap** is on a twelve-month salary. On a line of pay, a month's pay is charged up to a
  twelfth of it. Raises apply to the true salary, and never to the cap. "Pay above the salary cap"
  is what the lines would cost uncapped, less what's charged, before benefits. It stands below the
  total, and is no part of it.
- **A budget that an earlier version saved** keeps its figures, and its shares stay shares. Its
  categories that get raises are marked as pay. Its yearly and monthly prices are twelve-month
  salaries, unless their words give hours, days or the like, or they're under $100 a month, as hours
  that were entered by hand are. Check any day rate that was entered by hand.

## Whole dollars

The switch is off at first, and in budgets that were saved without it. With it on, every cost is a
whole number of dollars, and is written without cents. Prices, caps and person-months stay as they
are. Both tables still have the same total, and every column still adds up.

- **A line's running total is rounded,** from its own first month, to the nearest dollar, and half a
  dollar goes up. So its figure for any months is under a dollar from what it is in cents, though a
  year's isn't always the nearest. $2,499.50 once a year is 2,500, 2,499 and 2,500.
- **Benefits and overhead are on the rounded figures,** so that a calculator can check the form.
  Each line's benefits are rounded alone, though, so many lines can together be a few dollars from
  the rate times their pay. Benefits, overhead and the other sums can be more than a dollar from
  what they are in cents. So can the amounts in a warning or a slip, which include benefits. In the
  working, each category's overhead is the rate on its own eligible costs, and any dollars left over
  are shown as "Rounding".
- **Rounding never takes a running total past a cap.** If the nearest dollar would take a line of
  pay above the salary cap by the end of any month, that line's running total is rounded down
  throughout. So a month each year at a cap of $221,900, which is $18,491.67, is $18,491 in the first
  year and $18,492 in the next. An overhead cap of $50,000.50 leaves $50,000 eligible.
- **A line's pay above the salary cap is rounded by itself,** the opposite way to its pay. So it's
  under a dollar from what it is in cents, and a salary that's within the cap has none. The two
  together can be a dollar from what the line would show with no cap.

## How a line is read

**Any word that went into neither the line's name nor its reading is shown as unused, and that
counts as a guess.** Confirming in bulk passes over every line that has a guess. The name is the
first run of words that the reading didn't take. Only plain punctuation and these words may pass in
silence: a, an, the, of, for, at, is, costs, costing, about, around, roughly, approx, I, we, need,
want, buy and hire.

- **A rate,** such as "rising 5%", "fringe 30%" or "10% discount", is unused, since rates come from
  the rules. "25% FTE", "half a" and "10% of $150k" are shares. A percentage that could be either is
  always a guess. It's taken as a share, unless it follows the price among unknown words.
- **"Year 3"** is the table's Year 3, even if it's short. "The final year" is the table's last, and
  "the last two years" are its last two. A year that the project doesn't reach is twelve months, and
  is left out with a warning. These follow a change of length, as do "the last six months" and "the
  second half of the project", and "FY29" follows a change of fiscal year. The line stays confirmed,
  and nothing but its months changes. "For 3 years" and "months 25-36" are just that many months.
  A sum is squeezed into a short year, but a yearly price isn't. That includes "Postdoc $60,000 in
  year 3", which is taken as a year's pay, as a guess.
- **After one "FY" or "fiscal year",** two years in a row that are joined by a dash or a slash are
  the one fiscal year that ends in the second, as a guess. So "FY 2029-30" is FY 2030. Any other
  range is whole fiscal years, from the first to the last, as are "FY 2029-2031", "FY 2029 to 2030"
  and "FY2029-FY2030". A year that's left over, as in "FY 2029 and 2030", is unused. "Fiscal years",
  in the plural, isn't understood, and is a guess.
- **A part of a year,** such as "the first quarter of year 1", is months. In a short year it's that
  part of what there is, with every month that it touches. One that can't be placed, such as "the
  fall quarter", is unused. Neither scales the price.
- **A wait,** such as "six months after the start" or "starting 6 months in", begins the line in
  project month 7, so it moves with the start. "Year 2 onward" runs to the end.
- **Hours.** "10 hrs/week for 30 weeks" is 300 hours, and with no weeks given there are 52 to a year.
  "2 undergrads, 400 hours each" is 800 hours, and with no "each" it's 400, as a guess. "Half-time"
  beside the hours is unused, and doesn't halve them.
- **An appointment.** "Nine-month", "9-month" or "academic-year" describing a salary means nine, and
  "twelve-month" or "12-month" twelve. Those never say when the line runs. With neither, a yearly
  salary is for nine if the effort is summer or academic, as a guess, and otherwise for twelve.
  Usual pay is always for twelve. A "12-month postdoc" still lasts twelve months, and a "12-month
  appointment" with no months of effort is taken as the salary's. Both are guesses.
- **After a salary's name or its yearly price,** "9-month" and "9 month" are the appointment, and
  likewise for twelve. That's a guess, unless it's hyphenated, stands by itself, and the line says
  "salary". A bare "9 months", "12 months" or "9 mo" there could be either, so it's a length, as a
  guess. So is "9 month" after a monthly price, or before a noun. "For 9 months" is a length, and no
  guess.
- **Months of effort** are "2 summer months", "a month of summer salary", "2.25 academic months" and
  the like. "Person-months" and "2 months a year" are calendar months. A line has one effort, so a
  second, or a share beside it, is unused. So is effort beside a sum or counted hours. A price by
  the hour, day, week or semester is no salary.
- **A yearly price that's no salary** isn't scaled by months of effort, which are unused. So
  "Fieldwork, one month a year, $6,000 per year" is $6,000 a year. That's so in any category that
  isn't pay and gets no raises, unless the line says "salary". With no category, the months are taken
  as a salary's, as a guess. They still count a price by the month, the week or the semester. A
  share that's written out, as in "50% of $6,000 a year", still scales the price, and is no guess.
- **A salary for "each summer"** or "every summer" is that share of three summer months, so "50%
  effort each summer" is 1.5. It runs for the summers named, or else for the project. If a salary
  repeats in any other month or season, only the first is costed, as a guess, so give each later one
  a line. Beside months of effort, such a repeat is unused instead. A salary in a month with no year
  is that one month. Hours, days or weeks beside a yearly salary of $1,200 or more are unused.
- **A sum that repeats,** such as "$5,000 each summer", is paid in full each time. So is a price
  "once a year", and a yearly one that's in no category for people and isn't called a salary. An
  amount with no "a year" or "a month" is a sum too, unless the line has a share of someone's time or
  says "salary". Then it's a guess: a sum if "each summer" or the like comes straight after it, and
  otherwise a year's pay. So check "PI, 50% effort at $300,000 each summer", which is a sum.
- **A count** is clear before a plural, beside an x, or as in "trips, 2 at $900 each". Any other,
  such as "grade 7" or "12 x $500 a month", is a guess. A year that's left over is unused.
- **These are guesses too:** a time that may describe the person, as in "second-year student"; a
  price by the month or the year that begins or ends partway through a month, which counts in full;
  a yearly cost that isn't a salary and lasts under a year; another currency, which isn't converted;
  and "total" or "subtotal" before the price, since that line may repeat others.
- **When the categories are replaced,** every line waits to be confirmed again, under the new
  category that has its old one's name. If there's none, or its category was removed, it's filed by
  its words. If those wouldn't have given its old category, that's a guess, which names the old one.
- **A line keeps the figures that it got when it was pasted,** but for months that follow. Until
  it's confirmed, it says so if its words would now give others, and that counts as a guess.

**What can still be misread,** with no guess:

- Words in the name change nothing. Common ones that bear on a cost, such as "including", "part-time"
  and "summer", are shown as unused even there. But "Postdoc on reduced pay, $60,000 a year" is
  costed in full, so read the name too.
- A word can be read in a sense that wasn't meant. "10x Genomics kits at $3,000" is ten kits, and
  "Monthly fieldwork, $6,000 in year 1" is $6,000 a month. "0.5 FTE, $26,000 a year" is half of
  $26,000. "Summer 2028-2030", with no "each", is 31 months in a row. "2 summer months of nine-month
  salary, $26,000" is two ninths of $26,000. "3/1/28" is March 2028, and never January.
- The category goes by its words alone, so "Server hosting" is equipment, and bears no overhead. And
  "Postdoc health insurance, $6,000 a year" is a salary, which fewer months cut down.
- A line that an earlier version read doesn't gain the guesses that were added since, and one that's
  confirmed is never read again.

## The rules that it keeps

These are **proved** for every budget, unless working it out ends in an error such as an overflow.
Each starts from the lines as they were confirmed, so a line that was misread or wrongly edited is
costed exactly, and is still wrong. The names in brackets say where the claims are.

**The tables**

- **Both tables add up to the same total, to the cent.** So does each of their other rows, including
  person-months and pay above the cap. Each cell is what was charged in its months, and each table's
  years cover the project with no gap or overlap. (`tables_of`)
- **Every column adds up, including the column of totals.** Lines make their category, categories
  and benefits make the direct costs, and those and overhead make the total. Person-months add up
  too. Every category has one row, as does every confirmed line in one. (`tables_of`, columns.stet)
- **No cost is dropped or counted twice.** Each month of a confirmed line is charged once if it's
  inside the project, and counted as left out if it isn't. An unconfirmed line is never charged. Nor
  is one that has no category, price or months, or whose price times its quantity would pass a
  billion dollars. (`recut`, `outlays_of`, `omission`)
- **A line costs just what it should in each month.** That's its quantity, times what's worked, at
  that month's price. Its benefits are their rate times that. It's the line's running total that's
  rounded, so a sum, or a line that no raise or cap affects, comes to what a calculator gives.
  Person-months are rounded the same way. (`spread`, exact_cost.stet)
- **A sum for a project year is charged in full, whenever the project reaches that year,** even if
  the year is short. So is a sum for a part of it. A price by the year or the month is charged for
  just the months that there are. (`a_project_year_is_its_column`,
  `a_sum_for_a_year_is_charged_in_full`)

**Overhead**

- **Overhead never touches an excluded cost, or the part above a cap.** All the rest bears it. A
  project year's overhead is the rate times what's eligible in it, rounded once. (`recut`)
- **A cap covers all that one payee gets in a category,** and is used up in date order. A line's
  payee is its name until you choose another in Edit, so until then "Yale subaward" and "Subaward to
  Yale" have a cap each. (`recut`, `Line.payee`)
- **Renaming a line never splits a cap that you chose to share.** (`save_line`)

**Pay and effort**

- **Only raises after the month that pay is quoted as of change what a line costs.** Each of those
  applies in a category that gets raises, except to a sum that's given as a total. They compound,
  each is rounded to the cent, and no rate of pay ever falls. (`earlier_raises_change_no_cost`,
  `recut`)
- **No pay, benefits or overhead is charged on salary above the cap.** By the end of any month, a
  line of pay has cost at most a twelfth of the cap for each person-month worked, to the nearest
  cent. The rest is the pay above the cap. This is proved for one line at a time, so two lines for
  one person can together pass the cap. Only a yearly or monthly salary in a category that's marked
  as pay is capped, and never a sum, hours or days. (`nothing_is_charged_above_the_cap`, `spread`,
  `recut`)
- **Summer and academic effort is only paid in its season,** wherever the start is. A share of a
  nine-month salary is never paid in the summer. (`effort_is_only_paid_in_season`)
- **The months of effort that a line of pay asks for are all charged or reported,** as not fitting
  or as outside the project. But a longer line's short last year only asks for the effort that falls
  on its months. So a delay can take a whole summer from it, and the tables have no warning of that.
  (`no_effort_is_lost`, `effort_outside`, `every_year_has_a_whole_season`)
- **Turning a share into calendar months, or into academic months for a nine-month salary, changes
  neither the pay nor the person-months of any month.** For a nine-month salary, that's because
  either choice gives academic months if its line has a summer. That Edit's Season field does just
  this is only tested, as is taking a season away. (`choosing_a_season_changes_no_cost`)

**Moving the start**

- **Moving the start date moves relative items and leaves fixed-date items in place.** A relative
  line moves by just as many months. A line with fixed dates keeps its months, and its cost in each.
  A line with one fixed end keeps that end, so it gets longer or shorter, and any months that it
  loses aren't counted as left out. (`a_slip_moves_only_what_is_relative`,
  `a_slip_leaves_a_fixed_cost_alone`)
- **The controls that move the start change no line and no rule.** Those are the arrows, the month
  and the year, the slider, the likely delays and "Back to the plan". (`StartField`, `SlipPanel`,
  `desk.move_start`)

**In whole dollars**

- **The rules above still hold,** with costs rounded as "Whole dollars" says. The salary cap holds
  for a line's running total, so a year taken alone can be under a dollar over it.
- **No sum of money in either table has cents.** (`no_cost_has_cents`)
- **A line's figure is less than a dollar from what it is in cents,** for a year or for the project.
  Categories, benefits, overhead and totals can be further off. (`no_line_moves_by_a_dollar`)
- **A single purchase goes to the nearest dollar,** and half a dollar goes up.
  (`a_sum_goes_to_the_nearest_dollar`)
- **The switch changes nothing else in the budget,** so turning it off brings back every figure.
  (`WholeDollars`, `desk.set_precision`)

**Pasting, confirming and editing**

- **Each pasted line that isn't blank gives one reading,** which waits to be confirmed. It has a
  guess if any of its words are marked as unused. (`read_lines`)
- **Confirming in bulk passes over every line that has a guess.** It also passes over one that can't
  be costed, has effort that doesn't fit, has one overhead cap for several, or has another line
  beside it in a capped category. It confirms all the rest, and changes nothing else. A line can be
  misread and have no guess. (`confirm_clear_lines`)
- **Replacing the categories keeps a line under its category's name,** if the new ones have it.
  (`replace_categories`)
- **Saving an edit replaces no line but the one that the editor showed.** If another tab has changed
  or removed that, the edit is added as a new line. (`save_line`)

**Where the proofs stop.** They end at the figures. They say nothing of how those and the warnings
are drawn or exported, and they trust the browser's storage and the JavaScript that the compiler
writes.

**Checked as it runs.** Any other edit that would move the start is refused (`desk.change`). That
leaves Undo, Redo, New, Open and Example, which put a whole budget in place. A file or a stored
budget is refused if it breaks a limit or repeats an id.

**Only tested:**

- What pasted words mean: a line's price and dates, whether it's a salary, which words go unused,
  which lines are blank, and the rest of "How a line is read". That's tried on generated lines. The
  reader knows common English phrasings and can misread others, which is why you confirm each.
- That a pasted salary never has a year's pay in one month, and that a yearly cost that isn't a
  salary is never less than its price, or a share that's written out, without a guess. Both are tried
  on generated lines, and rest on the reader's telling a salary from a sum. (repeats.tests,
  yearly_costs.tests)
- What Edit's fields make of a line, such as months of effort turned into a share, its payee, months
  that are set by hand, and a price's cents while whole dollars are on.
- That each control picks the month that it says, that the editor passes on the line that it showed,
  and that the bulk button does nothing but confirm.
- Where a line goes when its category is replaced and no new one has that name.
- That the page's build agrees with the plain one, as it once didn't. Both read 2,000 drawn lines,
  and must give the same readings. The page's tables for those, and for some 200 drawn budgets, must
  match an exact model to the cent, and its exports must match the plain build's. (builds.tests)
- That budgets which earlier releases saved still open, with the same readings and figures. When
  what's saved changes, add a file from the version before. (old_files.tests) Which of their lines
  are salaries is tested there too.
- Which names count as the same, what the years are called, and the order of the rows.
- That an explanation's parts add up to its figure, and what a slip is said to cost, leave out or
  squeeze.
- The warnings for effort on a line that isn't pay, and for a share with no academic months.
- All that the page draws, saves and exports, the wording of its warnings, and Undo.

## Where the brief is silent

The first four are the ones that an office is likeliest to want otherwise.

- **A fixed-date cost that ends up outside the project** stays where it is, and is left out of both
  tables. The page and its exports say which line and how much.
- **An overhead cap** is for the whole project and for each payee, as with "the first $50,000 of each
  subaward". A line's payee is its name, until you choose another of a capped category's payees in
  Edit. Lines in a category that have the same payee share one cap, and say so, as does a line for
  several. The working names the payee. Renaming a line never splits a cap that you chose to share,
  since the payee keeps the name that it had. Names aren't matched cleverly, so "Yale subaward" and
  "Subaward to Yale" start as two payees. While a capped category has several, each waiting line in
  it lists the others, and that counts as a guess.
- **Pay is quoted as of a month,** which is in Rules. Only raises after that month apply, to pasted
  and usual pay alike, and a yearly raise that began earlier still falls on its later anniversaries.
  New sets it to the present month, and moving the start never changes it. A saved budget that has
  no such month gets every raise, until you set one. Raises compound, and don't apply to a sum
  that's given as a total.
- **A month with no year,** such as "March", is the next one from the start date, and is fixed. The
  reading says so, and Edit can tie it to the project instead.
- A line with a fixed end gets shorter as the start slips, and the months that it loses don't count
  as left out. The warnings give no amount for them, and a likely delay just names the line.
- A project year is twelve months from the start, and the last may be short. A fiscal year is named
  for the year that it ends in.
- Setting either end of a line by hand, in Edit, keeps both as they're shown. Any other edit leaves
  it to follow its words. A line that an earlier version read keeps its months.
- Costs go by whole months, in US dollars. A project lasts up to ten years, dates are from 2000 to
  2099, and a line's price times its quantity is at most a billion dollars.

## The code

It's all in site/src. rules/ has the stages and the claims, with no vars or views. reading/ turns
words into lines, writing/ turns figures into words, views/ draws, and desk.stet holds the budget.
exact_cost.stet and model.tests each say over again what the stages should give. Don't merge them
with the stages, or one slip would change both. pay_rules.stet has the claims on the salary cap and
on effort, and dollar_rules.stet those on whole dollars. shares_and_months.stet has Edit's change of
season, and its claim.

In the page's build, Stet 56 takes `none == some(:all_year)` as true, where the variant also has a
case that holds a value. Compare such an optional with `is`.

It uses Stet's look, data_table, sortable, undo, uploads, icons, dialog, menus, tabs, toasts, tooltips
and shortcuts. Two parts that might have fitted were left. The categories are a sortable list of
fields and not a data_table, since their order is the funder's and is set by dragging. A line's
category and its payee are plain selects and not comboboxes, since there are only a few of each.
