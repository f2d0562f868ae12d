// What it means for two states to be the same as far as one customer goes. The proofs in
// privacy.stet rest on this, which is kept here since it reads the private tables. None of it runs.
part of state

// Whether two states have the same models, and the same tools, calibrations, withdrawals and
// extensions for this customer, of which the same are recalled. Anything else may differ, including
// which other tools exist and what the recalls say.
pub spec fn State.agrees_for(self, other: State, customer: Str) -> Bool {
  identical(@models, other.models) and every id: Text {
    if @registered(id)?.customer == customer or other.registered(id)?.customer == customer {
      identical(@registered(id), other.registered(id))
        and @saved_count(id) == other.saved_count(id)
        and every number: Int { identical(@saved(id, number), other.saved(id, number)) }
        and every key: WithdrawalKey {
          if key.0 == id { identical(@withdrawals.row(key), other.withdrawals.row(key)) }
        }
        and every key: ExtensionKey {
          if key.0 == id { identical(@extensions.row(key), other.extensions.row(key)) }
        }
        and every number: Int {
          if @saved(id, number) is some(it) { @agrees_on_recall(other, it) }
        }
        and every key: WithdrawalKey {
          if key.0 == id and @withdrawals.row(key) is some(it) {
            @agrees_on_recall(other, it.calibration)
          }
        }
    }
  }
}

spec fn State.agrees_on_recall(self, other: State, it: Calibration) -> Bool {
  @has_recall_of(it.standard, it.visit.date) == other.has_recall_of(it.standard, it.visit.date)
}

// Which extension is in force only depends on the tool's own rows, and which of them are recalled.
pub proof fn agrees_on_extension(one: State, other: State, customer: Str, id: Str) {
  claim if one.agrees_for(other, customer) and one.registered(id)?.customer == customer {
    one.extension_of(id) == other.extension_of(id)
  }

  if one.agrees_for(other, customer) and one.registered(id)?.customer == customer {
    prove every number: Int {
      one.has_recall_at(id, number) == other.has_recall_at(id, number)
    }

    prove every number: Int {
      one.is_latest_failure(id, number) == other.is_latest_failure(id, number)
    }

    prove every number: Int {
      one.spec_interval_once_fit(id, number) == other.spec_interval_once_fit(id, number)
    } by {
      agrees_on_interval_once_fit(one, other, customer, id, number)
    }

    prove every days: Int {
      one.may_be_extended_to(id, days) == other.may_be_extended_to(id, days)
    }

    prove one.has_unfit_withdrawal(id) == other.has_unfit_withdrawal(id)
    prove one.is_tool_recalled(id) == other.is_tool_recalled(id)
  }
}

proof fn agrees_on_interval_once_fit(
  one: State,
  other: State,
  customer: Str,
  id: Str,
  number: Int,
) {
  require one.agrees_for(other, customer) and one.registered(id)?.customer == customer
  decreases one.saved_count(id) - number

  claim one.spec_interval_once_fit(id, number) == other.spec_interval_once_fit(id, number)

  if 1 <= number <= one.saved_count(id) {
    agrees_on_interval_once_fit(one, other, customer, id, number + 1)
  }
}
