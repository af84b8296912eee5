#!/bin/sh
# Runs the built program on a customer with 50,000 of each kind of record.
set -e

cat > terms.json <<'END'
{
  "currency": "USD",
  "editions": [{"name": "Team", "annual_core_price": 100}],
  "products": [
    {"name": "Small", "annual_support": 365, "conversion": {"edition": "Team", "cores": 1.5}},
    {"name": "Large", "annual_support": 730, "conversion": {"edition": "Team", "cores": 4.5}}
  ],
  "trade_in": {"minimum_months": 12, "discount_percent": 10}
}
END

# Prints a JSON list of 50,000 copies of a record, with each # replaced by the copy's number.
copies() {
  echo "["
  seq 50000 | sed -e "s/.*/{$(echo "$1" | tr '#' '&')}/" -e '$!s/$/,/'
  echo "]"
}

period='"period": {"first_day": "2027-01-01", "last_day": "2027-12-31"}'
cat > customer.json <<END
{
  "name": "Vast",
  "purchases": $(copies '"id": "P#", "date": "2020-01-01", "product": "Small", "quantity": 2'),
  "upgrades": $(copies '"id": "U#", "date": "2027-01-01", "from": "P#", "product": "Large", "quantity": 1'),
  "contracts": $(copies '"id": "C#", "lot": "P#", "quantity": 2, "paid": 99.99, '"$period"),
  "installations": $(copies '"id": "db#", "edition": "Team", "cores": 7.5')
}
END

"$PROGRAM" terms.json customer.json --on 2027-01-01 > quote.txt

# 300,000 cores cover 37,500 installations of 8 cores. They cost 27,000,000 after the discount.
# Seven years of lapsed support add 383,250,000, and the unused contracts take off 4,999,500.
grep -Eq '^Amount due \(USD\) +405,250,500.00$' quote.txt
test "$(sed -n '/^Gaps/,/^$/p' quote.txt | grep -c ' db')" = 12500

# With --buy, no license earns the cost of its lapse, so all 400,000 cores are bought.
"$PROGRAM" terms.json customer.json --on 2027-01-01 --buy > quote.txt
grep -Eq '^Amount due \(USD\) +40,000,000.00$' quote.txt

# At 20,000 a core, a Large license earns 8,000 or more, and its lapse costs 5,110. A Small one earns
# 2,000, and costs 2,555. So 225,000 cores are traded, for 450,000,000 off 8,000,000,000. Their
# lapses add 255,500,000, and their half of each contract takes off 49.99.
sed 's/"annual_core_price": 100/"annual_core_price": 20000/' terms.json > dearer.json
"$PROGRAM" dearer.json customer.json --on 2027-01-01 --buy > quote.txt
grep -Eq '^Amount due \(USD\) +7,803,000,500.00$' quote.txt

# A bonus of 10 adds nothing to those credits, which are at their ceilings.
with_bonus='s/"discount_percent": 10/&, "credit_bonus_percent": 10/'
sed "$with_bonus" dearer.json > bonus.json
"$PROGRAM" bonus.json customer.json --on 2027-01-01 --buy > quote.txt
grep -Eq '^Amount due \(USD\) +7,803,000,500.00$' quote.txt

# It adds nothing to the first quote, where each contract already gets its whole price back.
sed "$with_bonus" terms.json > bonus.json
"$PROGRAM" bonus.json customer.json --on 2027-01-01 > quote.txt
grep -Eq '^Amount due \(USD\) +405,250,500.00$' quote.txt

# If the contracts began a year earlier, nothing has lapsed, and half of each is unused. Its credits
# of 24.99 and 25.00 get bonuses of 2.49 and 2.50, so 2,749,000 comes off the 27,000,000.
sed 's/"first_day": "2027/"first_day": "2026/' customer.json > earlier.json
"$PROGRAM" bonus.json earlier.json --on 2027-01-01 > quote.txt
grep -Eq '^Amount due \(USD\) +24,251,000.00$' quote.txt

# A quote that couldn't be written isn't reported as a success.
if [ -w /dev/full ]; then
  code=0
  "$PROGRAM" terms.json customer.json --on 2027-01-01 --json > /dev/full 2> error.txt || code=$?
  test "$code" = 3
fi
