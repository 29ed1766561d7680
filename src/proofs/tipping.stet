// Lemmas about the loss that a further failure would bring.
part of tipping

proof fn forecast_gives_the_loss(ledger: Ledger, revised: Ledger, condition: Condition) {
  require revised.has_same_counts(ledger) and revised.has_forecast(condition)
  require every age, entry in revised.entries {
    age >= condition.age or entry == ledger.entries[age]
  }

  claim revised.entries.sum(entry => missing(entry)) == lost_under(ledger.entries, condition)
  claim revised.entries.sum(entry => entry.insured) == ledger.entries.sum(entry => entry.insured)
}

proof fn losing_more_fuel_never_lowers_the_loss(
  entries: [Entry],
  condition: Condition,
  less: Kg,
  more: Kg,
) {
  require less <= more
  claim lost_under(entries, condition.without_fuel(less))
    <= lost_under(entries, condition.without_fuel(more))
}

proof fn verdicts_on_either_side(entries: [Entry], condition: Condition, policy: Policy, edge: Kg) {
  spec is_enough = is_total_under(entries, condition.without_fuel(edge), policy)
  claim every kg: Kg {
    if (if is_enough { kg >= edge } else { kg <= edge }) {
      is_total_under(entries, condition.without_fuel(kg), policy) == is_enough
    }
  } by {
    losing_more_fuel_never_lowers_the_loss(entries, condition, min(kg, edge), max(kg, edge))
  }
}
