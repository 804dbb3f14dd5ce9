// Sets of categories to start from. Their rates and caps are only typical ones, to be replaced by
// those in the university's own rate agreement.
import ./budget { Category }

pub table Funder | label: Str {
  federal        | "US federal agency"
  foundation     | "Private foundation"
}

const senior = "pi, co-pi, investigator, professor, faculty, summer salary"
const staff = "technician, tech, postdoc, coordinator, analyst, programmer, nurse, manager, staff"
const students = "student, undergrad, undergraduate, research assistant, ra, gra"
const equipment = "microscope, freezer, spectrometer, sequencer, centrifuge, instrument, server"
const travel = "conference, trip, fieldwork, flight, meeting, mileage"
const supplies = "reagent, consumable, material, laptop, software, license, kit, sensor"
const subawards = "subaward, subcontract, sub-award"
const other = "publication, consultant, fee, incentive, sequencing, computing"

pub fn Funder.categories(self) -> List<Category> {
  match self {
    :federal => [
      Category {
        id: 1,
        name: "Senior personnel",
        keywords: senior,
        benefits: 28,
        gets_raises: true,
        is_pay: true,
      },
      Category {
        id: 2,
        name: "Staff and postdocs",
        keywords: staff,
        benefits: 32,
        gets_raises: true,
        is_pay: true,
      },
      Category {
        id: 3,
        name: "Students",
        keywords: students,
        benefits: 8,
        gets_raises: true,
        is_pay: true,
      },
      Category { id: 4, name: "Equipment", keywords: equipment, overhead: :excluded },
      Category { id: 5, name: "Travel", keywords: travel },
      Category { id: 6, name: "Supplies", keywords: supplies },
      Category { id: 7, name: "Tuition", overhead: :excluded },
      Category { id: 8, name: "Subawards", keywords: subawards, overhead: :capped(50_000) },
      Category { id: 9, name: "Other costs", keywords: other },
    ]
    :foundation => [
      Category {
        id: 1,
        name: "Salaries",
        keywords: "{senior}, {staff}",
        benefits: 30,
        gets_raises: true,
        is_pay: true,
      },
      Category {
        id: 2,
        name: "Stipends",
        keywords: "stipend, {students}",
        gets_raises: true,
        is_pay: true,
      },
      Category {
        id: 3,
        name: "Research costs",
        keywords: "supplies, travel, {supplies}, {travel}, {other}",
      },
      Category { id: 4, name: "Equipment", keywords: equipment, overhead: :excluded },
      Category {
        id: 5,
        name: "Pass-through",
        keywords: "tuition, {subawards}",
        overhead: :excluded,
      },
    ]
  }
}
