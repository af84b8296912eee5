// Converts a customer's perpetual licenses into subscriptions that are priced by the core.
//
// `Terms.from_json(text)` and `Customer.from_json(text)` read the input, or fail with `Malformed`.
// `Quote(Catalog(terms), customer, conversion_date)` makes a quote, or fails with a `Problem`.
// These are all the types that other projects can use.

pub module

import ./src/customer
import ./src/period
import ./src/pool
import ./src/problem
import ./src/quote
import ./src/reading
import ./src/support
import ./src/terms
import ./src/trade
import ./src/units

// The company's offer. A Catalog is Terms that have been checked.
pub type Catalog = terms.Catalog
pub type Terms = terms.Terms
pub type Edition = terms.Edition
pub type Product = terms.Product
pub type Conversion = terms.Conversion
pub type TradeIn = terms.TradeIn

// One customer's records.
pub type Customer = customer.Customer
pub type Purchase = customer.Purchase
pub type Upgrade = customer.Upgrade
pub type Contract = customer.Contract
pub type Installation = customer.Installation

// The quote.
pub type Quote = quote.Quote
pub type Subscription = quote.Subscription
pub type Totals = quote.Totals

// Its licenses and installations. A gap is a Need that wasn't met.
pub type Trade = trade.Trade
pub type Right = trade.Right
pub type Obstacle = terms.Obstacle
pub type Covered = trade.Covered
pub type Share = pool.Share
pub type Need = pool.Need

// Its support.
pub type Settlement = support.Settlement
pub type Fate = support.Fate
pub type Charge = support.Charge
pub type Credit = support.Credit

// Why the terms or the records were refused.
pub type Malformed = reading.Malformed
pub type Problem = problem.Problem
pub type Kind = problem.Kind

// Names and measures.
pub type Period = period.Period
pub type Name = units.Name
pub type Quantity = units.Quantity
pub type Count = units.Count
pub type Cores = units.Cores
pub type SomeCores = units.SomeCores
pub type Money = units.Money
pub type Price = units.Price
pub type Hundredths = units.Hundredths
pub type Percent = units.Percent
