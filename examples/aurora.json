{
  "satellite": {
    "name": "Aurora 3",
    "transponders": [
      {"name": "C1", "band": "C", "watts": 90},
      {"name": "C2", "band": "C", "watts": 90},
      {"name": "C3", "band": "C", "watts": 90},
      {"name": "C4", "band": "C", "watts": 90},
      {"name": "K1", "band": "Ku", "watts": 220},
      {"name": "K2", "band": "Ku", "watts": 220},
      {"name": "K3", "band": "Ku", "watts": 260},
      {"name": "K4", "band": "Ku", "watts": 260}
    ],
    "spares": [
      {"name": "CS1", "band": "C"},
      {"name": "KS1", "band": "Ku"}
    ],
    "arrays": [
      {"name": "north wing", "watts": 1100, "monthly_decay_watts": 1},
      {"name": "south wing", "watts": 1100, "monthly_decay_watts": 1}
    ],
    "platform_watts": 580,
    "fuel": {"kg": 480, "monthly_burn_kg": 2.5}
  },
  "plan": {
    "first_month": "2023-01",
    "life_months": 180,
    "steps": [{"from": "2035-01", "transponders": 7}]
  },
  "policy": {"sum_insured": 180000000, "deductible_percent": 5, "total_loss_percent": 70},
  "events": [
    {"month": "2023-09", "type": "failure", "unit": "K3"},
    {"month": "2023-09", "type": "switchover", "spare": "KS1", "transponder": "K3"},
    {"month": "2024-04", "type": "failure", "unit": "K1"},
    {"month": "2025-02", "type": "power_loss", "array": "south wing", "watts": 900},
    {"month": "2025-05", "type": "power_recovery", "array": "south wing", "watts": 150},
    {"month": "2026-11", "type": "fuel_loss", "kg": 110},
    {"month": "2027-01", "type": "burn_change", "monthly_burn_kg": 2.2}
  ],
  "payments": [{"month": "2024-08", "amount": 7538461.53}]
}
