# Reviews

## 2027-01-09, of 64d305c

Five bugs were found: two in Edit, two in the reader and one in the slip's explanation. None was in
the arithmetic of the tables.

Each case below was seen in the built page, in Chromium. Unless it says otherwise, the line is
confirmed, alone in a budget with the example's rules, from September 2027 for 36 months, in cents.
A line's amount is before benefits and overhead.

### Bugs, worst first

**1. Choosing a season in Edit changes the effort of a line that lasts under a year.**

- Input: "half a technician for six months at $52,000 a year". In Edit, set Season to Calendar
  months, and save.
- Right: 3 calendar months, and still $13,000.00. README.md says that giving a share a season turns
  it into months, and half of six months is three. An eighteen-month line does keep its amount.
- Seen: 6 calendar months, which is full time, and $26,000.00. The budget's total goes from
  $26,512.20 to $53,024.40. The preview has the new amount, but there's no warning.
- Likewise, "Co-PI, 25% effort, 9-month salary $108,000, fall 2027" goes from $12,000.00 to
  $27,000.00 with Academic months. In the other direction, "Grad student, 3 summer months at
  $2,800/month in summer 2028" is full time, and taking its season away makes it quarter time:
  $2,142.00, from $8,568.00.

**2. Taking a season away and putting it back loses people.**

- Input: "2 postdocs, 6 months a year at $60,000 a year in year 1". In Edit, set Season to "None,
  it's a share", set it back to Calendar months, and save.
- Right: $60,300.00 and 12.00 person-months, as before. README.md says that each of the two steps
  turns the other back, and nothing was typed.
- Seen: one postdoc for 6 months, $30,150.00 and 6.00 person-months, with no warning. With "9 months
  a year", it becomes 1.5 postdocs for 9 months: $67,837.50, from $90,450.00.

**3. "FY 2029-2030" is read as thirty months, with no guess.**

- Input: with 60 months, paste "Postdoc, $60,000 a year in FY 2029-2030", and confirm in bulk along
  with another line. "Fiscal year 2029-2030" does the same.
- Right: either the one fiscal year Jul 2029 – Jun 2030 ($63,654.00), or FY 2029 and FY 2030, as
  "FY2029-FY2030" gives ($125,454.00), with a guess to say which. No sense of the words ends in
  December, when the fiscal year ends in June.
- Seen: Jul 2028 – Dec 2030, $158,235.81, six months of it in FY 2031. It has no guess, so it's
  confirmed in bulk.

**4. "9-month" beside a salary can become the line's length, with no guess.**

- Input: "Co-PI 9-month, $108,000 a year, 25% effort", or "Co-PI, 25% effort, $108,000/yr (9 month)".
- Right: a quarter of a nine-month salary in each year, $83,454.30, as "$108,000/yr (9-month)" gives.
  README.md says that those words, describing a salary, never say when the line runs. Where that's
  unsure it should be a guess, as "a 12-month postdoc" is.
- Seen: a twelve-month salary from Sep 2027 to May 2028 only, $20,250.00. It has no guess, so it's
  confirmed in bulk. "PI, 10% effort, $150,000/yr (12 month)" likewise stops after one year:
  $15,075.00, where "(12-month)" gives $46,595.32.

**5. A slip that drops a summer's pay is explained as "higher pay".**

- Input: from March 2028 for 30 months, "PI, 2 summer months, nine-month salary $117,000, for 3
  years". In Recut budget, press "6 months later".
- Right: the reason is that the third summer now falls after the project's end, so the line has 4
  summer months inside it where it had 6. SPEC.md asks for an explanation of each figure.
- Seen: "PI −$33,945.60. It runs later, at higher pay." The amount and the warnings are right. With
  no raises at all, a slip from September 2027 to March 2028 gives "+$33,280.00" for that same
  reason.

### For the owner to decide

README.md allows each of these, but each could put a wrong figure on a form.

- **The salary cap goes by the line, and not by the person.** Under a cap of $228,000, "PI, 3 summer
  months at $300,000 a year in year 1" and "PI, 12 calendar months at $300,000 a year in year 1"
  charge $285,000.00 and 15.00 person-months in one year, with no warning.
- **Pay that's given as a sum escapes the cap.** Under that cap, "PI, 2 months of summer 2028,
  $60,000 total" is charged in full, where two months at the cap are $38,000. No warning mentions
  the cap.
- **In whole dollars, a year can pass the salary cap.** At $221,900, "PI, 1 calendar month at
  $300,000 a year" is 18,491, 18,492 and 18,492, against $18,491.67. If it's dated "Sep 2026 - Aug
  2028", the project's own total is 18,492. A funder's form that checks the cap may refuse either.
- **In whole dollars, a calculator can't always check the benefits,** since each line's are rounded
  alone. Twenty lines of "Undergrad, $1,006 total in March 2028" have pay of 20,120 and benefits of
  1,600, where 8% is 1,610. The total is $33,557, from $33,572.23.
- **A delay can drop a purchase and not say so,** if it brings another in. With "spectrometer
  $48,000 in November 2027" and "freezer $50,000 in October 2030", the list says only "3 months
  later +$2,000.00", though the spectrometer would be left out.
- **A yearly cost that's filed under pay gets person-months.** "Postdoc health insurance, $6,000 a
  year in year 1" has no guess, and gets a raise, benefits and 12.00 person-months.
- **These are read in an unlikely sense, with no guess.** "Software license, 12 months at $99" is $99
  in all. "4 nurses, 2 FTE at $80,000 a year" is 8 FTE. "Undergrad, $2,000 a month, summer 2028-2030"
  is 31 months in a row. "Freezer discount, ($1,000) in March 2028" adds $1,000.

### What else was tried, and held

- 250 drawn budgets, with caps, seasons, raises and lines outside the project, against a separate
  exact model. In cents, the page's lines, benefits, eligible costs, totals, pay above the cap and
  total person-months matched in both tables. In whole dollars, no figure had cents, no line moved
  by a dollar, and the whole project's justification added up.
- About 250 lines written by hand, and 9,000 jumbled ones. None was dropped or caused a panic, and
  the jumbled ones were all there after a reload.
- Save, New, Undo, Redo, reload and Open; the same file opened twice; a file cut short; storage that
  was unreadable or full; and a line removed in a second tab during an edit. Nothing was lost in
  silence.
- Bad numbers in Rules and Edit, and formulas, quotes and markup in a title and in names, through to
  the CSV and the justification. A ten-year budget prints with every column.
- 400 lines over ten years. Each step took about a second, and the justification five.

## 2027-01-09, a second review, of f8c4457

Four more bugs were found: three in the reader and one in Edit. The code hasn't changed since the
review above, so its five are still open. The cases are set up in the same way, and each was seen in
the built page, in Chromium.

### Bugs, worst first

**1. A salary for "each summer" is charged as a whole year's pay each June, past the salary cap.**

- Input: "PI, 50% effort each summer 2028-2030 at $300,000 a year".
- Right: half of three months in each summer. That's $118,226.93 and 4.50 person-months, as "PI, 1.5
  summer months, 12-month salary $300,000" gives. Under a cap of $228,000 it's $85,500.00. README.md
  says that a month's pay is a ninth or a twelfth of a yearly salary, and is charged up to the cap.
- Seen: "0.5 × $300,000 once a year", $463,635.00, with $150,000.00 of it in June 2028. It's the
  same under the cap, with nothing shown above the cap, and it has no person-months. It has no
  guess, so it's confirmed in bulk. The budget's total is $916,884.58, where $233,805.58 is right.
- With no years, as in "every summer", the amount is the same, and the only guess is about the year.
  So it is with "PI, 100% effort in July at $300,000 a year", which is $955,088.10 for three Julys.
  "In July 2028" gives one month's pay, $25,750.00.

**2. A yearly cost that isn't pay is cut down by the months that it lasts, with no guess.**

- Input: "Fieldwork, one month a year, $6,000 per year".
- Right: $18,000.00, since the line gives the price of each year, and fieldwork isn't a salary. At
  the least it should have a guess, as a yearly cost that lasts under a year does.
- Seen: $1,500.00 under Travel, explained as "3 calendar months at $500 a month, a twelfth of
  $6,000". It has no guess, so it's confirmed in bulk.
- Likewise, "Tuition $12,000 per year for 9 months each year" is $27,000.00, where $36,000.00 is
  right.

**3. A year's hours or days are cut down when the line lasts under a year, with no guess.**

- Input: "Undergrad, 10 hrs/week at $18/hr for 30 weeks a year, Sep 2027 - May 2028".
- Right: 300 hours, $5,400.00, since the thirty weeks fit in those months. Otherwise it should have
  a guess. README.md promises one for "a yearly cost that isn't a salary and lasts under a year", and
  says that a price by the hour or the day is no salary.
- Seen: $4,050.00, which is 225 hours, though the reading says "300 × $18". It has no guess, so it's
  confirmed in bulk.
- Likewise, "Undergrad, 400 hours a year at $18/hr in summer 2028" is $1,836.00, which is 100 hours,
  and "Nurse, 10 days a year at $400/day in fall 2028" is $1,373.33. With "Consultant" in place of
  "Undergrad", the guess is there.

**4. In Edit, choosing a season and then a category that isn't pay makes half a person a whole one.**

- Input: "half a technician for eighteen months at $52,000 a year". In Edit, set Season to Calendar
  months, set Category to Other costs, and save.
- Right: $39,000.00. That's what the change of category gives alone, and what the two steps give if
  the line is saved between them. README.md says that the effort's fields stay for a line that has
  them.
- Seen: the season and the effort vanish, "How many" is 1, and the line is $78,000.00. The preview
  has the new amount, but there's no warning.

### For the owner to decide

README.md allows each of these, or is silent, but each could put a wrong figure on a form.

- **Changing a line's payee splits a cap that you chose to share.** Paste "Yale subaward", "Subaward
  to Yale" and "Yale University subcontract", at $80,000 each in years 1, 2 and 3. Give the second
  the first's payee, and then give the first the third's. The second is left with a cap of its own,
  and nothing says so. The total is $294,500.00, where one cap would give $267,250.00.
- **A waiting line keeps its category when the rules would now give another.** The page's steps put
  Lines before Rules. Paste "Server hosting $6,000 in year 1", and then add "hosting" to the words of
  Other costs. It stays in Equipment, has no guess, and is confirmed in bulk with no overhead. Pasted
  after the change, it's in Other costs with $3,270.00 of overhead.
- **A delay can drop the whole of a sum that has a fixed end, and give no amount for it.** With
  "Reagents $12,000 through December 2027", the list says "Reagents would be cut short" both at 3
  months, when all of it is charged, and at 6, when none is. The second shows as −$18,540.00, with no
  "would be left out". After the move, the warning has no amount either.
- **"Every October" is pinned to its first October.** Move the start of "Conference $2,500 every
  October" to September 2026, and Year 1 has no conference, with no warning. Move it to March 2028,
  and all three years have one, but the warning, which is exported, says that $2,500.00 is left out.
- **Hours that are given once get no raises.** "Undergrad, 400 hours at $18/hr in year 3" is
  $7,200.00, and a delay costs nothing. With "400 hours a year", it's $7,678.00.
- **Hours that are entered by hand count as people.** 400 at $18 "a year", under Students, is 4,800.00
  person-months a year, with no warning, unless Appointment is changed too.
- **These are read in an unlikely sense, with no guess.** "Hire a postdoc by March 2028 at $5,000 a
  month" is that one month. "Annual meeting, $7,500 over 3 years" is $22,500. "Analyst, 6
  person-months for the whole project at $90,000 a year" is six in each year. "Tuition $12,000 a
  year, 2028-2029" is two calendar years.

### What else was tried, and held

- About 7,000 random clicks and entries on all four screens and in Edit, with Undo, Redo, New and
  categories moved, removed and replaced among them. There was no panic. At each of 285 reloads, the
  two totals agreed, and the figures were what they had been.
- About 210 more lines written by hand, mostly on repeats, hours, units and date ranges. Opening each
  of 203 in Edit and saving it changed nothing.
- Windows line ends, spreadsheet rows, Word's bullets and odd spaces in a paste. Each was read
  rightly or had a guess.
- Ctrl+Z in the paste box and in Edit, a double click on Remove and on Confirm, a drag that ends off
  the slider, and a rule that was half typed while another tab added a line.
- A budget of $360 billion, the example's CSV and justification after a slip under a salary cap, and
  Recut budget at a phone's width in dark mode.
