// These tests import the library by name, so they see only what another project would.
import json
import standing { Case, Money }

const aurora: [u8] = embed "../examples/aurora.json"

fn payable_now(case_json: [u8]) -> Money {
  standing.assess(json.decode_strict<Case>(case_json)).settlement.payable
}

test "another project can assess a case that it reads from JSON" {
  expect payable_now(aurora) == 53_846_153.85
}
