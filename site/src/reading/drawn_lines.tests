// Budget lines put together at random, from a phrase for each thing that the reader can tell.
import random

const things = "postdoc|technician|undergrads|PI|grad student tuition|laptops|reagents|Microscope|"
  + "conference trips|subaward (Yale)|Zoë’s café|nurse including benefits|-80 freezer|"
  + "soil samples|co-PI, for travel|the|second-year student|# mL reagent|sequencer model #|"
  + "9-month faculty|annual meeting|Total travel|supplies subtotal"

const counts = "#|# x|x#|two|twenty-four|half a|two half-time|one and a half|1 1/2|2½|#%|#% FTE|"
  + "0.25 FTE|a third of a|full-time|three quarters|#% of|1/#|# summer months|# months a year|"
  + "2 months of effort|999999999|0.0001|⅔|two fifths of a|thirty|2 1/2-time|# ×|"
  + "# academic months|# person-months|a month of summer salary|half a summer month"

const hours = "# hrs/week|# hours a week each|# hours per week for # weeks|#00 hours|# hours each|"
  + "#00 hours x|# weeks a year|# semesters|# samples|# people|x #00 hrs|three quarters|"
  + "# hrs/wk, #-week"

const prices = "$#,000|at $#k|$#.50|#00 dollars|USD #00|$1.#M|at #,500|#00|totaling $#,000|x $#|"
  + "-$#|€#00|$999,999,999.99|$1.005|#k|CAD $#00|NZ$#00|$#,5000"

const bases = " a year|/yr| a month| monthly| total| each| each per year| an hour|/hr|/hr|"
  + " per week| per semester| per sample| per person| once a year| annually| per quarter|/wk"

const leads = "in|in the|for|from|starting in|after|until|through|every|at the end of|by|between|"
  + "from the end of|throughout|at the start of|each"

const stretches = "year 2|Y1-3|years 1, 2 and 3|years 1 and 3|month #|months 7 to 18|second year|"
  + "final year|last six months|first quarter of year 1|last two thirds of the project|March|"
  + "summer|fall 2028|Mar. '28|15 March 2029|2028-03|3/#/28|3/2029|15/3/28|2028|FY29|may|"
  + "March to August 2029|2028 - 2029|year 2 onward|month 3 on|December 2099|week #|spring 2029|"
  + "FY2030|2029-01-15|3/15/2029|second half of year 2|first third of March|the end of year 2|"
  + "February #, 2028|June #|third month|year 1 - 2|summer 2028-2030|summer 2028 and 2029|"
  + "FY 2029-30|FY29 to 31|fiscal year 2029/2031"

const lengths = "for # months|# months|for a year|for 1.5 years|for half a year|up front|"
  + "throughout|until the end of the project|starting # months in|# months after the start|"
  + "starting after a year|# months into the grant|after # weeks|for the duration of the award|"
  + "for a year and a half|until # months after the start of the project"

const asides = "fringe #%|rising #% annually|annual raise of #%|#% discount|up by #%|"
  + "plus $#00 setup|overhead 54.5|10-20% effort|#%|we pay #%|a third off|if funded|twice|total|"
  + "annual|(approx.)|nine-month salary|12-month appointment|(9-month)|academic-year salary"

// One of the phrases, with a small number in place of each #.
pub fn pick(phrases: Str, edit rng: random.Rng) -> Text {
  choices = phrases.split('|').list()
  var text = ""
  for at, part in choices[rng.below(choices.size)].split('#') {
    if at > 0 { text.add("{rng.below(30) + 1}") }
    text.add(part)
  }

  text
}

pub fn drawn_time(edit rng: random.Rng) -> Text {
  lead = if rng.below(4) > 0 { pick(leads, edit rng) + " " } else { "" }
  if rng.below(3) > 0 { lead + pick(stretches, edit rng) } else { pick(lengths, edit rng) }
}

fn drawn_line(edit rng: random.Rng) -> Text {
  var parts: List<Text> = [pick(things, edit rng)]
  if rng.below(2) == 0 { parts[0] = "{pick(counts, edit rng)} {parts[0]}" }
  if rng.below(3) == 0 { parts.push(pick(hours, edit rng)) }
  if rng.below(8) > 0 {
    parts.push(pick(prices, edit rng) + if rng.below(4) > 0 { pick(bases, edit rng) } else { "" })
  }

  for _ in 0..rng.below(3) { parts.push(drawn_time(edit rng)) }
  if rng.below(4) == 0 { parts.push(pick(asides, edit rng)) }
  if rng.below(4) == 0 { rng.shuffle(edit parts) }
  pick("|||- |• |1. ", edit rng) + parts.join(pick(", |, | | |\t| – ", edit rng))
}

pub fn drawn_lines(seed: Int, count: Int) -> List<Text> {
  var rng = random.new(seed)
  List.filled_by(count, _ => drawn_line(edit rng))
}
