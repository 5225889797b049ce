// An invoice, which charges approved lines of one repair, and has a number of its own there.
part of state

// What an invoice charges is kept only in its lines' histories.
pub data Invoice { number: Label, line_ids: List<Text>, issued: Stamp }

pub data InvoiceIndexes { number: store.Index<(Text, Text)> }

pub InvoiceIndexes is store.Indexes<(Text, Text), Invoice> {
  fn add_keys(edit self, key: (Text, Text), invoice: Invoice) {
    // Old data may have two with one key, so a rule keeps the new ones unique, and not this index.
    @number.add(number_key(key.0, invoice.number))
  }
}

// Numbers that differ only in ASCII case, or in spaces at either end, have the same key.
fn number_key(repair_id: Str, number: Str) -> (Text, Text) {
  (repair_id, number.trim_chars(" ").lower_ascii())
}

pub data Charge is Json { line_id: Text, amounts: SomeAmounts }

pub type Charges = List<Charge>
  where 1 <= it.size <= 100 and Set.of(it.map(charge => charge.line_id)).size == it.size,
    "must have 1 to 100 different lines"

pub data NewInvoice is Json { number: Label, lines: Charges }

// Returns the new invoice's id. If one line refuses its charge, the whole change fails.
pub fn State.issue_invoice(
  edit self,
  edit tx: Tx,
  repair_id: Str,
  new: NewInvoice,
  limit: DailyLimit,
) -> Text {
  claim succeeds
    == ((old self).side_in(old tx.user_id, repair_id) == :shop
      and not (old self).has_number(repair_id, new.number)
      and every charge in new.lines { (old self).has_room(repair_id, charge) }
      and (old self).has_allowance(old tx, new.lines.size, limit))
  claim if succeeds {
    @invoices.row((repair_id, result)) is some(invoice)
      and invoice.number == new.number
      and invoice.line_ids == new.lines.map(charge => charge.line_id)
  }

  claim if succeeds {
    @only_charged(old self, old tx, repair_id, result, new.lines, new.lines.size)
  }

  claim if succeeds {
    @invoices.differs_only_at(old @invoices, (repair_id, result))
      and @counted(old self, old tx, new.lines.size)
      and identical(self, State {
        ..old self,
        invoices: @invoices,
        lines: @lines,
        daily_items: @daily_items,
      })
  }

  claim if (old self).side_in(old tx.user_id, repair_id) is none {
    fails refusal and is_plain_404(refusal)
  }

  @permit(tx, repair_id, :shop)

  id = tx.new_id()
  invoice = Invoice {
    number: new.number,
    line_ids: new.lines.map(charge => charge.line_id),
    issued: stamp(tx),
  }

  if @is_number_used(repair_id, new.number) {
    fail error.conflict("The repair has an invoice with that number.", code: "duplicate_number")
  }

  @charge_lines(tx, repair_id, id, new.lines)
  @invoices.insert((repair_id, id), invoice)
  @count_items(tx, new.lines.size, limit)
  id
}

fn State.is_number_used(self, repair_id: Str, number: Str) -> Bool {
  claim result == @has_number(repair_id, number)

  prove every other: Text {
    is_same_number(other, number) == (number_key(repair_id, other) == number_key(repair_id, number))
  } by {
    same_numbers_share_a_key(repair_id, other, number)
  }

  keys = @invoices.all_with_key(it => it.number, number_key(repair_id, number)).keys()
  prove every key in keys {
    @invoices.row((repair_id, key.1)) is some(invoice) and is_same_number(invoice.number, number)
  }

  not keys.is_empty()
}

// The index gives two numbers one key exactly when they're the same.
proof fn same_numbers_share_a_key(repair_id: Str, first: Str, second: Str) {
  claim is_same_number(first, second)
    == (number_key(repair_id, first) == number_key(repair_id, second))
}

// Charges each line in turn, and fails at the first that refuses. The store then undoes the others.
fn State.charge_lines(edit self, tx: Tx, repair_id: Str, invoice_id: Text, charges: Charges) {
  claim succeeds == every charge in charges { (old self).has_room(repair_id, charge) }
  claim if succeeds {
    @only_charged(old self, tx, repair_id, invoice_id, charges, charges.size)
  }

  claim identical(self, State { ..old self, lines: @lines }) and @lines.has_same_origin(old @lines)

  // No line comes twice, so each charge meets its line as it was before this invoice.
  prove every i in 0..charges.size, j in 0..i { charges[i].line_id != charges[j].line_id }
  for position, charge in charges {
    invariant @only_charged(old self, tx, repair_id, invoice_id, charges, position)

    // It only gets this far if all of the earlier charges fitted.
    invariant every i in 0..position { (old self).has_room(repair_id, charges[i]) }

    entry = Entry {
      action: :invoiced(invoice_id),
      amounts: charge.amounts,
      note: "",
      stamp: stamp(tx),
    }

    @record(repair_id, charge.line_id, entry) catch failure {
      fail error.with_field(failure, "lines[{position}]")
    }
  }
}
