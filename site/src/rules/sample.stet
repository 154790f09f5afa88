// The project that a first visit opens, which is the help desk of a broadband company.
import ./blocks { Block }
import ./effort { Call, PerDay }
import ./frames { Frame, Splits }
import ./layouts { Layout }
import ./projects { Project }

table Item | title: Str          | kind: blocks.Kind | rows: blocks.BlockRows | example: Str {
  caller   | "Name"              | :field            | 1                      | "Dana Okafor"
  account  | "Account"           | :field            | 1                      | "4417-2290"
  address  | "Address"           | :field            | 2                      | "18 Alder Court, Dayton"
  email    | "Email"             | :field            | 1                      | "dana@example.com"
  phone    | "Phone"             | :field            | 1                      | "555-0142"
  consent  | "Marketing consent" | :field            | 1                      | "Email only"
  history  | "Contact history"   | :notes            | 7                      | "Jan 4: Asked about a late fee.\nDec 19: Slow in the evenings. Router restarted.\nNov 2: Moved to paperless bills.\nAug 30: Renewed for two years."
  security | "Security question" | :field            | 1                      | "First pet"
  plan     | "Current plan"      | :field            | 1                      | "Fiber 300"
  invoices | "Recent invoices"   | :notes            | 4                      | "January: $64.00, unpaid\nDecember: $59.00, paid\nNovember: $59.00, paid"
  balance  | "Balance"           | :field            | 1                      | "$64.00"
  card     | "Card on file"      | :field            | 1                      | "•••• 4242"
  line     | "Line status"       | :field            | 1                      | "Dropping"
  outages  | "Local outages"     | :field            | 2                      | "None reported"
  offers   | "Offers"            | :notes            | 3                      | "Fiber 1000 for $10 more a month."
  script   | "Greeting script"   | :notes            | 3                      | "Thanks for calling. Who am I speaking to?"
  notes    | "Call notes"        | :notes            | 4                      | "Type what was agreed…"
  transfer | "Transfer call"     | :button           | 1                      | ""
  upgrade  | "Change plan"       | :button           | 1                      | ""
  credit   | "Issue credit"      | :button           | 1                      | ""
  pay      | "Take payment"      | :button           | 1                      | ""
  finish   | "Wrap up"           | :button           | 1                      | ""
  reboot   | "Restart router"    | :button           | 1                      | ""
  engineer | "Book engineer"     | :button           | 1                      | ""
}

pub fn sample_project() -> Project {
  all_blocks = Map.of(Item.all, item => (Int(item), item.block()))
  var project = Project(all_blocks, "Today’s screen", today())
  project.add_layout("Two long lists", tabless())
  project.open_layout(0)

  // allow(slow-guard): each call has seven steps to check.
  for typical in calls() { project.save_call(typical) }

  project
}

fn Item.block(self) -> Block {
  Block { name: @title, kind: @kind, rows: @rows, example: @example }
}

fn calls() -> List<Call> {
  [
    call(1, "Pay a bill", 46, [:caller, :security, :balance, :card, :pay, :notes, :finish]),
    call(2, "Internet is down", 31, [
      :caller, :security, :line, :outages, :reboot, :notes, :finish,
    ]),
    call(3, "Dispute a charge", 14, [
      :account, :security, :invoices, :history, :credit, :notes, :finish,
    ]),
    call(4, "Upgrade the plan", 9, [:caller, :security, :plan, :offers, :upgrade, :email, :finish]),
    call(5, "Moving house", 5, [:caller, :security, :address, :engineer, :phone, :notes, :finish]),
  ]
}

fn call(id: Int, name: Str, per_day: PerDay, items: [Item]) -> Call {
  Call { id, name, per_day, steps: items.map(item => Int(item)) }
}

fn today() -> Layout {
  var layout = Layout(:split_right)
  layout.set_splits(Splits { left: 54, top: 47 })
  fill(edit layout, 0, "Customer", [
    :caller, :account, :address, :email, :phone, :consent, :history, :security, :plan,
  ])
  fill(edit layout, 0, "Billing", [:invoices, :balance, :card])
  fill(edit layout, 0, "Service", [:line, :outages, :offers])
  fill(edit layout, 1, "Notes", [:script, :notes])
  fill(edit layout, 2, "Actions", [:transfer, :upgrade, :credit, :pay, :finish])
  fill(edit layout, 2, "Repairs", [:reboot, :engineer])
  layout
}

fn tabless() -> Layout {
  var layout = Layout(:two_columns)
  (details, actions) = (Item.all[..Int(Item.script)], Item.all[Int(Item.script)..])
  fill(edit layout, 0, "Details", details)
  fill(edit layout, 1, "Actions", actions)
  layout
}

fn fill(edit layout: Layout, pane: Size, tab_name: Str, items: [Item]) {
  tab = layout.add_tab(tab_name, pane)
  for item in items { layout.place(Int(item), tab) }
}
