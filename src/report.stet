// Lays a quote out for a person to read.
import printf
import unicode { Align }
import ./period { Period }
import ./quote { Quote, Subscription, Totals }
import ./support { Settlement }
import ./trade { Covered, Right }
import ./units { Cores, Money }

pub fn render(quote: Quote) -> Text {
  Quote { trade, subscriptions, support, totals, .. } = quote
  buys = subscriptions.any(line => line.bought_cores > 0)
  [
    heading(quote),
    section(
      "Old rights",
      ["Lot", "Product", "Licenses", "Upgraded", "Surrendered", "Kept", "Cores used", "Conversion"],
      [:left, :left, :right, :right, :right, :right, :right],
      trade.rights.map(right_row),
    ),
    covered_section(trade.covered, buys),
    section(
      "Gaps, which this quote doesn't cover",
      ["Installation", "Edition", "Cores"],
      [:left, :left, :right],
      trade.gaps.map(gap => [gap.installation, gap.edition, "{gap.cores}"]),
    ),
    subscriptions_section(subscriptions, buys),
    section(
      "Support adjustments",
      ["Lot", "Licenses", "For", "Days", "Amount"],
      [:left, :left, :left, :left, :right],
      support.flat_map(support_rows),
    ),
    summary(totals, quote.currency),
  ].join("\n")
}

fn heading(quote: Quote) -> Text {
  "Conversion quote for {printf.replace_control_chars(quote.customer)}\n"
    + "Converts on {quote.conversion_date}. Everything renews on {quote.renewal_date}.\n"
}

fn section(
  title: Str,
  columns: List<Text>,
  alignments: [Align],
  take rows: List<List<Text>>,
) -> Text {
  if rows.is_empty() { return "{title}: none\n" }

  rows.insert(0, columns)
  "{title}:\n" + unicode.format_table(rows, alignments).lines().map(line => "  {line}\n").join("")
}

fn right_row(right: Right) -> List<Text> {
  conversion = match right.obstacle {
    some(:no_conversion) => "none is offered"
    some(:lapsed_too_long) => "support lapsed too long"
    none => {
      ratio = right.conversion else panic("a right with no obstacle has a conversion")
      "{cores(ratio.cores)} {ratio.edition} each"
    }
  }

  [
    right.lot,
    right.product,
    "{right.quantity}",
    "{right.upgraded}",
    "{right.surrendered}",
    "{right.kept}",
    cores(right.cores_assigned),
    conversion,
  ]
}

fn covered_section(covered: [Covered], buys: Bool) -> Text {
  var columns: List<Text> = ["Installation", "Edition", "Cores", "From"]
  var alignments: List<Align> = [:left, :left, :right]
  if buys {
    columns.insert(3, "Bought")
    alignments.push(:right)
  }

  section(
    "Covered installations",
    columns,
    alignments,
    covered.map(each => covered_row(each, buys)),
  )
}

fn covered_row(covered: Covered, buys: Bool) -> List<Text> {
  sources = covered.shares.map(share => "{share.lot} ({cores(share.cores)})").join(", ")
  var row: List<Text> = [covered.installation, covered.edition, "{covered.cores}", sources]
  if buys { row.insert(3, "{covered.bought_cores}") }
  row
}

fn subscriptions_section(lines: [Subscription], buys: Bool) -> Text {
  var columns: List<Text> = ["Edition", "Cores", "Price", "Discount"]
  var alignments: List<Align> = [:left, :right, :right, :right]
  if buys {
    columns.insert(2, "Bought")
    alignments.push(:right)
  }

  section("Subscriptions", columns, alignments, lines.map(line => subscription_row(line, buys)))
}

fn subscription_row(line: Subscription, buys: Bool) -> List<Text> {
  var row: List<Text> = [line.edition, "{line.cores}", money(line.price), money(-line.discount)]
  if buys { row.insert(2, "{line.bought_cores}") }
  row
}

fn support_rows(settlement: Settlement) -> List<List<Text>> {
  reason = match settlement.fate {
    :surrendered => "lapsed support"
    :kept => "support to renewal"
  }

  settlement.charges.map(each => support_row(settlement, reason, each.period, each.amount))
    + settlement.credits.map(
      each => support_row(settlement, "unused {each.contract}", each.period, -each.amount)
    )
}

fn support_row(settlement: Settlement, reason: Str, period: Period, amount: Money) -> List<Text> {
  licenses = "{settlement.licenses} {settlement.fate.name}"
  [settlement.lot, licenses, reason, "{period.first_day} to {period.last_day}", money(amount)]
}

fn summary(totals: Totals, currency: Str) -> Text {
  rows: List<List<Text>> = [
    ["Subscriptions", money(totals.subscriptions)],
    ["Trade-in discount", money(-totals.discount)],
    ["Support charged", money(totals.support_charges)],
    ["Support credited", money(-totals.support_credits)],
    ["Amount due ({currency})", money(totals.due)],
  ]

  unicode.format_table(rows, [:left, :right])
}

fn money(amount: Money) -> Text { amount.text().with_commas() }

fn cores(amount: Cores) -> Text { amount.text().without_trailing_zeros() }
