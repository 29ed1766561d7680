// The cases for the command's tests. Each test starts from one of these five, and sets the fields
// that it's about. They stay JSON throughout, so a test can also write what the command refuses.
import json

pub type CaseFile { tree: json.Tree }

// Gives a field a new value, which is JSON. A path counts a list's items from 0, as in
// "events.2.unit".
pub fn CaseFile.set(take self, path: Str, value: Str) -> CaseFile {
  if not @tree.put_at(path.split('.').list(), parse(value)) { panic("the path is in the case") }
  self
}

pub fn CaseFile.set_list(take self, path: Str, items: [Str]) -> CaseFile {
  @set(path, "[{items.join(", ")}]")
}

pub fn CaseFile.has(take self, path: Str) -> Bool {
  @tree.remove_at(path.split('.').list()) is not none
}

pub fn CaseFile.text(self) -> Text { @tree.json() }

fn parse(text: Str) -> json.Tree { json.Tree.read_json(text) else panic("it's JSON") }

// The example in README.md, which has every kind of event.
pub fn aurora() -> CaseFile { CaseFile { tree: parse(aurora_json) } }

pub const aurora_json: Str = embed "../../examples/aurora.json"

// One spare for two Ku transponders that need different power.
pub fn wren() -> CaseFile { CaseFile { tree: parse(wren_json) } }

const wren_json = `
  {
    "satellite": {
      "name": "Wren",
      "transponders": [
        {"name": "C1", "band": "C", "watts": 100},
        {"name": "K1", "band": "Ku", "watts": 100},
        {"name": "K2", "band": "Ku", "watts": 300}
      ],
      "spares": [{"name": "KS", "band": "Ku"}],
      "arrays": [{"name": "wing", "watts": 600}],
      "platform_watts": 100,
      "fuel": {"kg": 10, "monthly_burn_kg": 1}
    },
    "plan": {"first_month": "2027-01", "life_months": 10},
    "policy": {"sum_insured": 3000, "deductible_percent": 0, "total_loss_percent": 80},
    "events": []
  }
  `

// Two years, with one spare, two arrays, and no power or fuel to spare.
pub fn lark() -> CaseFile { CaseFile { tree: parse(lark_json) } }

const lark_json = `
  {
    "satellite": {
      "name": "Lark",
      "transponders": [
        {"name": "K1", "band": "Ku", "watts": 100},
        {"name": "K2", "band": "Ku", "watts": 100},
        {"name": "K3", "band": "Ku", "watts": 100},
        {"name": "K4", "band": "Ku", "watts": 100}
      ],
      "spares": [{"name": "S1", "band": "Ku"}],
      "arrays": [{"name": "north", "watts": 250}, {"name": "south", "watts": 250}],
      "platform_watts": 100,
      "fuel": {"kg": 48, "monthly_burn_kg": 2}
    },
    "plan": {"first_month": "2026-01", "life_months": 24},
    "policy": {"sum_insured": 1000000, "deductible_percent": 5, "total_loss_percent": 75},
    "events": [],
    "payments": []
  }
  `

// Ten years, with no spare, one array, no power or fuel to spare, and no deductible.
pub fn small() -> CaseFile { CaseFile { tree: parse(small_json) } }

const small_json = `
  {
    "satellite": {
      "name": "Small",
      "transponders": [
        {"name": "K1", "band": "Ku", "watts": 100},
        {"name": "K2", "band": "Ku", "watts": 100},
        {"name": "K3", "band": "Ku", "watts": 100},
        {"name": "K4", "band": "Ku", "watts": 100}
      ],
      "arrays": [{"name": "wing", "watts": 500}],
      "platform_watts": 100,
      "fuel": {"kg": 120, "monthly_burn_kg": 1}
    },
    "plan": {"first_month": "2020-01", "life_months": 120},
    "policy": {"sum_insured": 1000000, "deductible_percent": 0, "total_loss_percent": 70},
    "events": [],
    "payments": []
  }
  `

// A satellite of real size that's close to a total loss. Its test gives it its 48 transponders.
pub fn heron() -> CaseFile { CaseFile { tree: parse(heron_json) } }

const heron_json = `
  {
    "satellite": {
      "name": "Heron",
      "transponders": [],
      "arrays": [
        {"name": "north", "watts": 5390, "monthly_decay_watts": 2},
        {"name": "south", "watts": 5390, "monthly_decay_watts": 2}
      ],
      "platform_watts": 1500,
      "fuel": {"kg": 460, "monthly_burn_kg": 2.5}
    },
    "plan": {"first_month": "2026-01", "life_months": 180},
    "policy": {"sum_insured": 250000000, "deductible_percent": 5, "total_loss_percent": 75},
    "events": [
      {"month": "2026-04", "type": "fuel_loss", "kg": 335},
      {"month": "2026-04", "type": "power_loss", "array": "north", "watts": 2000}
    ]
  }
  `
