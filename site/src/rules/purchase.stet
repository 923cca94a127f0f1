// What a job had when she ticked its purchase, and which programs it's lost to as a result.
import ./catalog { Program }
import ./money { Dollars }

// What each program took off a job's invoice, as its purchase's step showed when she ticked it.
pub type Invoice = Map<Program, Dollars>

// A tick always records its approvers and its invoice. Only an older save can have less.
pub data Purchase {
  approvers: List<Program>?,  // The programs that had approved the job.
  discounts: Discounts,
}

pub type Discounts =
  | invoiced(Invoice)
  | only_named(List<Program>)  // From an older save, which kept no amounts.
  | unrecorded                 // From a save that's older still.

// Why a program pays nothing for a job that she has bought.
pub type Loss =
  | bought_first  // She had no approval, or went without a discount that needs none.
  | no_discount   // She had its approval in time, but her invoice had no discount from it.

// This is for a program that covers the job.
pub fn Purchase.loss(self, program: Program) -> Loss? {
  spec needs_approval = program.terms().approval_weeks is not none
  spec is_discount = program.terms().payout == :discount
  spec is_unapproved = needs_approval and @was_made_without(program)
  spec is_off_invoice = is_discount and @discounts is :invoiced(_) and @invoiced(program) is none
  spec is_unnamed_in_older_save = is_discount
    and not needs_approval
    and @discounts is :only_named(named)
    and not named.has(program)
  claim (result is not none) == (is_unapproved or is_off_invoice or is_unnamed_in_older_save)
  claim (result == :no_discount) == (is_off_invoice and needs_approval and not is_unapproved)

  if program.needs_approval() and @lacks_approval(program) { return :bought_first }
  if program.terms().payout != :discount or not @lacks_discount(program) { return none }
  if program.needs_approval() { :no_discount } else { :bought_first }
}

// Nothing is lost for want of a record.
fn Purchase.lacks_approval(self, program: Program) -> Bool {
  @approvers is some(approvers) and not approvers.has(program)
}

fn Purchase.lacks_discount(self, program: Program) -> Bool {
  match @discounts {
    :invoiced(invoice) => not invoice.has(program)
    // Back then, a discount that needs approval went by its approval alone.
    :only_named(named) => not program.needs_approval() and not named.has(program)
    :unrecorded => false
  }
}

// Whether its step named this discount when she ticked it.
pub fn Purchase.has_discount_from(self, program: Program) -> Bool {
  claim result == @took_discount(program)

  match @discounts {
    :invoiced(invoice) => invoice.has(program)
    :only_named(named) => named.has(program)
    :unrecorded => false
  }
}

// The claims use these, so keep them apart from the code above.

pub spec fn Purchase.was_made_without(self, program: Program) -> Bool {
  @approvers is some(approvers) and not approvers.has(program)
}

pub spec fn Purchase.invoiced(self, program: Program) -> Dollars? {
  if @discounts is :invoiced(invoice) { invoice.get(program) } else { none }
}

pub spec fn Purchase.took_discount(self, program: Program) -> Bool {
  @invoiced(program) is not none or (@discounts is :only_named(named) and named.has(program))
}
