// Lays a quote out for a person to read.
import printf
import unicode { Align }
import ./period { Period }
import ./pool { Need }
import ./quote { Quote, Subscription, Totals }
import ./support { Settlement }
import ./trade { Covered, Right }
import ./units { Cores, Money }

pub fn render(quote: Quote) -> Text {
  buys = quote.subscriptions.any(line => line.bought_cores > 0)
  [
    heading(quote),
    rights_section(quote.trade.rights),
    covered_section(quote.trade.covered, buys),
    gaps_section(quote.trade.gaps),
    subscriptions_section(quote.subscriptions, buys),
    support_section(quote.support),
    summary(quote.totals, quote.currency),
  ].join("\n")
}

fn heading(quote: Quote) -> Text {
  "Conversion quote for {printf.replace_control_chars(quote.customer)}\n"
    + "Converts on {quote.conversion_date}. Everything renews on {quote.renewal_date}.\n"
}

// A table that's filled in a row at a time. Each cell is given with its column's heading and
// alignment, which are taken from the first row.
type Section {
  headings: List<Text> = [],
  alignments: List<Align> = [],
  rows: List<List<Text>> = [],
}

fn Section.start_row(edit self) {
  var row = List<Text>()
  row.reserve(@headings.size)
  @rows.push(row)
}

fn Section.cell(edit self, column: Str, alignment: Align, take text: Text) {
  if @rows.size == 1 {
    @headings.push(column)
    @alignments.push(alignment)
  }

  @rows[@rows.size - 1].push(text)
}

fn Section.titled(take self, title: Str) -> Text {
  if @rows.is_empty() { return "{title}: none\n" }

  @rows.insert(0, @headings)
  "{title}:\n" + unicode.format_table(@rows, @alignments).lines().map(line => "  {line}\n").join("")
}

fn rights_section(rights: [Right]) -> Text {
  var section = Section {}
  for right in rights {
    section.start_row()
    section.cell("Lot", :left, right.lot)
    section.cell("Product", :left, right.product)
    section.cell("Licenses", :right, "{right.quantity}")
    section.cell("Upgraded", :right, "{right.upgraded}")
    section.cell("Surrendered", :right, "{right.surrendered}")
    section.cell("Kept", :right, "{right.kept}")
    section.cell("Cores used", :right, cores(right.cores_assigned))
    section.cell("Conversion", :left, conversion(right))
  }

  section.titled("Old rights")
}

fn conversion(right: Right) -> Text {
  match right.obstacle {
    some(:no_conversion) => "none is offered"
    some(:lapsed_too_long) => "support lapsed too long"
    none => {
      ratio = right.conversion else panic("a right with no obstacle has a conversion")
      "{cores(ratio.cores)} {ratio.edition} each"
    }
  }
}

fn covered_section(covered: [Covered], buys: Bool) -> Text {
  var section = Section {}
  for each in covered {
    sources = each.shares.map(share => "{share.lot} ({cores(share.cores)})").join(", ")
    section.start_row()
    section.cell("Installation", :left, each.installation)
    section.cell("Edition", :left, each.edition)
    section.cell("Cores", :right, "{each.cores}")
    if buys { section.cell("Bought", :right, "{each.bought_cores}") }
    section.cell("From", :left, sources)
  }

  section.titled("Covered installations")
}

fn gaps_section(gaps: [Need]) -> Text {
  var section = Section {}
  for gap in gaps {
    section.start_row()
    section.cell("Installation", :left, gap.installation)
    section.cell("Edition", :left, gap.edition)
    section.cell("Cores", :right, "{gap.cores}")
  }

  section.titled("Gaps, which this quote doesn't cover")
}

fn subscriptions_section(lines: [Subscription], buys: Bool) -> Text {
  var section = Section {}
  for line in lines {
    section.start_row()
    section.cell("Edition", :left, line.edition)
    section.cell("Cores", :right, "{line.cores}")
    if buys { section.cell("Bought", :right, "{line.bought_cores}") }
    section.cell("Price", :right, money(line.price))
    section.cell("Discount", :right, money(-line.discount))
  }

  section.titled("Subscriptions")
}

fn support_section(support: [Settlement]) -> Text {
  var section = Section {}
  for settlement in support {
    reason = match settlement.fate {
      :surrendered => "lapsed support"
      :kept => "support to renewal"
    }

    for each in settlement.charges {
      add_support_row(edit section, settlement, reason, each.period, each.amount)
    }

    for each in settlement.credits {
      add_support_row(edit section, settlement, "unused {each.contract}", each.period, -each.amount)
    }
  }

  section.titled("Support adjustments")
}

fn add_support_row(
  edit section: Section,
  settlement: Settlement,
  reason: Str,
  period: Period,
  amount: Money,
) {
  section.start_row()
  section.cell("Lot", :left, settlement.lot)
  section.cell("Licenses", :left, "{settlement.licenses} {settlement.fate.name}")
  section.cell("For", :left, reason)
  section.cell("Days", :left, "{period.first_day} to {period.last_day}")
  section.cell("Amount", :right, money(amount))
}

fn summary(totals: Totals, currency: Str) -> Text {
  rows: List<List<Text>> = [
    ["Subscriptions", money(totals.subscriptions)],
    ["Trade-in discount", money(-totals.discount)],
    ["Support charged", money(totals.support_charges)],
    ["Support credited", money(-totals.support_credits)],
    ["Amount due ({currency})", money(totals.due)],
  ]

  unicode.format_table(rows, [:left, :right])
}

fn money(amount: Money) -> Text { amount.text().with_commas() }

fn cores(amount: Cores) -> Text { amount.text().without_trailing_zeros() }
