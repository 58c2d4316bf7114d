#!/usr/bin/env python3
"""Compares the built program with a model in exact fractions, on random contracts.

The other tests run SIMD code a lane at a time. This one runs the real instructions.
"""
import csv
import os
import random
import re
import subprocess
from collections import Counter
from fractions import Fraction
from math import ceil, trunc

MAX_CENTS = 100_000_000_000


def hundredths(number):
    return f"{number // 100}.{number % 100:02}"


def random_contract(rng, entry, spread):
    """Amounts are in cents, and percentages are in hundredths."""
    def percent(most):
        return rng.choice([0, most, rng.randint(0, most), rng.randint(0, most)])

    return {
        "entry_price": min(entry + rng.randint(0, spread), MAX_CENTS),
        "monthly_fee": rng.randint(0, min(spread // 1000, 500_000)),
        "monthly_fee_rise": percent(500),
        "departure_base": rng.choice(["entry", "resale"]),
        "departure_start": percent(100),
        "departure_yearly": [percent(300) for _ in range(rng.randint(1, 4))],
        "departure_cap": percent(1000),
        "gain_share": percent(10_000),
        "loss_share": percent(10_000),
        "refurbishment": rng.randint(0, spread // 100),
    }


def write(contracts):
    def cell(column, value):
        if column == "departure_base":
            return value
        if column == "departure_yearly":
            return " ".join(hundredths(rate) + "%" for rate in value)
        amounts = ("entry_price", "monthly_fee", "departure_minimum", "refurbishment", "home_value")
        return hundredths(value) + ("" if column in amounts else "%")

    with open("contracts.csv", "w", newline="") as file:
        rows = csv.writer(file)
        rows.writerow(["name", *contracts[0]])
        for number, contract in enumerate(contracts):
            rows.writerow([f"n{number}", *(cell(*term) for term in contract.items())])


def has_lost_fee(contract):
    """Whether it has a departure fee that its cap of 0% leaves no room for."""
    fees = [contract["departure_start"], *contract["departure_yearly"], contract.get("departure_minimum", 0)]
    return contract["departure_cap"] == 0 and any(fees)


def without_lost_fees(contracts):
    """Returns contracts that the program accepts: each one that has a lost fee gives it up."""
    def mended(contract):
        no_minimum = {"departure_minimum": 0} if "departure_minimum" in contract else {}
        return contract | {"departure_start": 0, "departure_yearly": [0]} | no_minimum

    return [mended(contract) if has_lost_fee(contract) else contract for contract in contracts]


def departure_rate(contract, month):
    yearly = contract["departure_yearly"]
    twelfths = sum(yearly[min(passed // 12, len(yearly) - 1)] for passed in range(month))
    percent = contract["departure_start"] + Fraction(twelfths, 12)
    return Fraction(min(percent, contract["departure_cap"]), 10_000)


def costs(contract, month, prices):
    fee, fees_paid = contract["monthly_fee"], 0
    for passed in range(month):
        if passed > 0 and passed % 12 == 0:
            fee += fee * contract["monthly_fee_rise"] // 10_000
        fees_paid += fee

    rate = departure_rate(contract, month)
    entry = contract["entry_price"]
    for price in prices:
        base = entry if contract["departure_base"] == "entry" else price
        departure_fee = base * rate.numerator // rate.denominator
        if departure_fee < contract.get("departure_minimum", 0):
            departure_fee = min(contract["departure_minimum"], base * contract["departure_cap"] // 10_000)
        paid_back = (
            entry
            + max(price - entry, 0) * contract["gain_share"] // 10_000
            - max(entry - price, 0) * contract["loss_share"] // 10_000
            - departure_fee
            - contract["refurbishment"]
        )
        yield entry + fees_paid - paid_back


def resale(contract, month, growth):
    value = contract["home_value"]
    for months in [12] * (month // 12) + [month % 12]:
        value += trunc(Fraction(value * growth * months, 12 * 10_000))
    return value


def percent_text(growth):
    return ("-" if growth < 0 else "") + hundredths(abs(growth)) + "%"


def attempt(contracts, command, options):
    write(contracts)
    arguments = [os.environ["PROGRAM"], command, "contracts.csv", *options.split()]
    return subprocess.run(arguments, capture_output=True, text=True)


def run(contracts, command, options):
    result = attempt(contracts, command, options)
    assert result.returncode == 0, result
    return result.stdout


def numbers(pattern, output):
    return [int(re.sub("[,.]", "", found)) for found in re.findall(pattern, output, re.MULTILINE)]


def places_of(wanted, amounts):
    return tuple(number for number, amount in enumerate(amounts) if amount == wanted)


def cheapest(contracts, month, resales):
    """Given each contract's prices, the numbers of those that have the lowest cost at each point."""
    points = zip(*(costs(contract, month, prices) for contract, prices in zip(contracts, resales)))
    return [places_of(min(point), point) for point in points]


def symbol(cell):
    counts = Counter(cell)
    tied_points = counts.pop(None, 0)
    leader = max(sorted(counts), key=counts.get, default=None)
    if counts[leader] <= tied_points:
        return "="
    return chr(ord("A" if counts[leader] == len(cell) else "a") + leader)


def check_cells(output, by_month, side):
    """Each row is read as a resident would: from its label up to the label above it."""
    rows = re.findall(r"^ *(\$[\d,.]+|-?\d+\.\d\d%) \|(.*)$", output, re.MULTILINE)[::-1]
    starts = [side.index(int(Fraction(re.sub("[$,%]", "", label)) * 100)) for label, _ in rows]
    assert starts[0] == 0, output

    months_each = ceil(len(by_month) / 60)
    columns = [by_month[at:at + months_each] for at in range(0, len(by_month), months_each)]
    width = min(60 // len(columns), 5)
    for (label, drawn), start, end in zip(rows, starts, starts[1:] + [len(side)]):
        cells = [[won for month in column for won in month[start:end]] for column in columns]
        assert drawn == "".join(symbol(cell) * width for cell in cells), (label, output)


def check_axis(output, months):
    """Each tick stands under the column that holds the month in its label."""
    months_each = ceil(len(months) / 60)
    width = min(60 // ceil(len(months) / months_each), 5)
    ticks, labels, years = re.search(
        r"^ +\+([-+]+)\n +Month  (.*)\n(?: +Year  (.*)\n)?", output, re.MULTILINE
    ).groups()
    tick_places = [at for at, drawn in enumerate(ticks) if drawn == "+"]
    for at, label in zip(tick_places, re.finditer(r"\d+", labels), strict=True):
        assert label.start() <= at < label.end(), output
        assert months.index(int(label[0])) // months_each == at // width, output
    if years is not None:
        assert [12 * int(year) for year in years.split()] == numbers(r"\d+", labels), output


def check_shared_wins(output, contracts, lowest):
    """A map that has a tied cell says how often each contract shares the lowest cost."""
    shared = Counter(number for month in lowest for point in month if len(point) > 1 for number in point)
    has_column = bool(re.search(r"\|.*=", output))
    assert ("Share  Tied cheapest at\n" in output) == has_column, output
    expected = [shared[number] for number in range(len(contracts))] if has_column else []
    assert numbers(r"^[A-Z=]  .*% +([\d,]+)$", output) == expected, (expected, output)


def check_drawn(output, contracts, lowest, months, side):
    check_shared_wins(output, contracts, lowest)
    by_month = [[point[0] if len(point) == 1 else None for point in month] for month in lowest]
    wins = [sum(month.count(number) for month in by_month) for number in range(len(contracts))]
    tied_points = sum(month.count(None) for month in by_month)
    assert numbers(r"^[A-Z=]  \S+ +([\d,]+) ", output) == wins + [tied_points], (wins, tied_points, output)
    always = [number for number, won in enumerate(wins) if won == len(months) * len(side)]
    assert numbers(r"^n(\d+) is always cheaper", output) == always, output
    check_cells(output, by_month, side)
    check_axis(output, months)


def check_note(output, contracts):
    values = {contract.get("home_value", contract["entry_price"]) for contract in contracts}
    assert output.splitlines()[-1].startswith("Note: ") == (len(values) > 1), output


def check_lost_fees(contracts):
    """Each contract that has a lost fee is refused, once those above it have been mended."""
    for number, contract in enumerate(contracts):
        if has_lost_fee(contract):
            result = attempt(without_lost_fees(contracts[:number]) + contracts[number:], "map", "")
            assert (result.returncode, result.stdout) == (1, ""), result
            assert f"line {number + 2}: departure_cap " in result.stderr, result


def check_map(contracts, months, prices):
    lowest = [cheapest(contracts, month, [prices] * len(contracts)) for month in months]
    output = run(
        contracts,
        "map",
        f"--from-month {months[0]} --to-month {months[-1]} --step {hundredths(prices.step)} "
        f"--from-price {hundredths(prices[0])} --to-price {hundredths(prices[-1])}",
    )
    check_drawn(output, contracts, lowest, months, prices)
    check_note(output, contracts)


def run_by_growth(contracts, command, options, highest):
    """Given each contract's highest resale price, returns the output, or None if it's refused."""
    too_large = [number for number, price in enumerate(highest) if price > MAX_CENTS]
    if not too_large:
        output = run(contracts, command, options)
        assert "Note: " not in output, output
        return output

    result = attempt(contracts, command, options)
    assert (result.returncode, result.stdout) == (2, ""), result
    assert numbers(r" n(\d+) ", result.stderr) == too_large[:1], result
    return None


def check_growth_map(contracts, months, rates):
    resales = [
        [[resale(contract, month, growth) for growth in rates] for contract in contracts]
        for month in months
    ]
    output = run_by_growth(
        contracts,
        "map",
        f"--by-growth --from-month {months[0]} --to-month {months[-1]} "
        f"--from-growth {percent_text(rates[0])} --to-growth {percent_text(rates.stop - 1)} "
        f"--growth-step {percent_text(rates.step)}",
        [max(map(max, by_month)) for by_month in zip(*resales)],
    )
    if output is None:
        return

    heading = re.search(r"by (\S+)% to (\S+)% a year, in steps of (\S+)%", output).groups()
    assert [Fraction(rate) * 100 for rate in heading] == [rates[0], rates[-1], rates.step], output
    lowest = [cheapest(contracts, *point) for point in zip(months, resales)]
    check_drawn(output, contracts, lowest, months, rates)


def check_default_grid(contracts):
    amounts = [contract["entry_price"] for contract in contracts]
    amounts += [contract["home_value"] for contract in contracts if "home_value" in contract]
    first = min(amounts) // 2 // 100_00 * 100_00
    prices = range(first, min(3 * max(amounts), MAX_CENTS) + 1, 100_00)
    output = run(contracts, "map", "")
    heading = (
        "Leaving in each month from 1 to 480\n"
        f"Resold at ${prices[0] // 100:,} to ${prices[-1] // 100:,}, in steps of $100\n"
    )
    assert heading in output, (heading, output)
    assert numbers(r"\(all grid points\) +(\S+)$", output) == [480 * len(prices)], output


def check_working(output, contracts, month, prices):
    """Works out each line from its printed figures, as a resident would."""
    def cents(amount):
        return Fraction(re.sub("[$,]", "", amount)) * 100

    def share(percent, amount):
        return sum(map(Fraction, percent.split())) * amount // 100

    statements = re.split(r"^[A-Z]  n\d+$", output, flags=re.MULTILINE)[1:]
    for contract, price, text in zip(contracts, prices, statements, strict=True):
        side, percent, change, amount = re.search(r"of (gain|loss): (.*)% of (\S+) +(\S+)", text).groups()
        sign = 1 if side == "gain" else -1
        assert sign * cents(change) == price - contract["entry_price"], text
        assert sign * cents(amount) == share(percent, cents(change)), text

        is_minimum, percent, base, amount = re.search(
            r"Departure fee: (the minimum \(more than )?(.*)% of the (\w+) .* (\S+)", text
        ).groups()
        entry, minimum = contract["entry_price"], contract.get("departure_minimum", 0)
        rate, cap = departure_rate(contract, month), entry * contract["departure_cap"] // 10_000
        assert bool(is_minimum) == (trunc(entry * rate) < minimum <= cap), text
        assert ("(the cap, which is below the minimum)" in text) == (minimum > cap), text
        if is_minimum:
            assert sum(map(Fraction, percent.split())) == 100 * rate, text
            assert (base, -cents(amount)) == ("entry", minimum), text
        else:
            assert -cents(amount) == share(percent, entry if base == "entry" else price), text

        assert numbers(r"Refurbishment +(\S+)", text) == [-contract["refurbishment"]], text
        for first, last, count, fee, amount in re.findall(r"(\d+) to (\d+): (\d+) x (\S+) +(\S+)", text):
            assert int(last) - int(first) + 1 == int(count), text
            assert cents(amount) == int(count) * cents(fee), text


def check_ranking(output, totals):
    rows = re.findall(r"^([A-Z])  n(\d+) +(\S+) +(\S+) +(.+)$", output, re.MULTILINE)
    assert [int(row[1]) for row in rows] == sorted(range(len(totals)), key=totals.__getitem__), output

    paid_back = re.findall(r"= Paid back.* (\S+)$", output, re.MULTILINE)
    best = "cheapest" if totals.count(min(totals)) == 1 else "tied cheapest"
    for letter, name, back, total, more in rows:
        number = int(name)
        extra = totals[number] - min(totals)
        assert (letter, back) == (chr(ord("A") + number), paid_back[number]), output
        assert numbers(".+", total) == [totals[number]], output
        assert more.replace(",", "") == (hundredths(extra) if extra else best), output


def check_printed(output, contracts, month, prices):
    expected = [next(costs(contract, month, [price])) for contract, price in zip(contracts, prices)]
    assert numbers(r"= Total cost.* (\S+)$", output) == expected, (expected, output)
    check_working(output, contracts, month, prices)
    check_ranking(output, expected)


def check_statement(contracts, month, price):
    output = run(contracts, "statement", f"--month {month} --price {hundredths(price)}")
    check_printed(output, contracts, month, [price] * len(contracts))
    check_note(output, contracts)


def check_growth_statement(contracts, month, growth):
    prices = [resale(contract, month, growth) for contract in contracts]
    options = f"--month {month} --growth {percent_text(growth)}"
    output = run_by_growth(contracts, "statement", options, prices)
    if output is None:
        return

    shown = re.findall(r"Valued at \$(\S+) on moving in, and resold for \$(\S+)", output)
    assert [[Fraction(amount.replace(",", "")) * 100 for amount in line] for line in shown] == [
        [contract["home_value"], price] for contract, price in zip(contracts, prices)
    ], output
    check_printed(output, contracts, month, prices)


def check_any_prices(seed):
    """Unrelated contracts, in a map and a statement by price."""
    rng = random.Random(seed)

    # Small steps make ties, and large ones reach the largest amounts.
    count = rng.choice([1, 37, 700, 20_000])
    step = rng.randint(1, rng.choice([1, 10_000, MAX_CENTS // count]))
    spread = count * step
    first = rng.choice([0, rng.randint(0, MAX_CENTS - spread), MAX_CENTS - spread + step])
    prices = range(first, first + spread, step)

    contracts = [
        random_contract(rng, first, spread)
        for _ in range(rng.choice([2, 3, 5, 26 if count < 1000 else 4]))
    ]
    month = rng.choice([1, 11, rng.randint(1, 718), 718])
    check_lost_fees(contracts)
    contracts = without_lost_fees(contracts)
    check_map(contracts, range(month, month + 3), prices)
    check_statement(contracts, month + 2, rng.choice(prices))
    check_default_grid(contracts)


def check_near_twins(seed):
    """Each price is only worked out where contracts are within a few cents, so these are near twins.
    Over 16,384 prices, a row of the map takes more than one tile."""
    rng = random.Random(seed)
    count, step = rng.choice([700, 3000, 20_000]), rng.choice([1, 1, 7, 100, 2500])
    spread = count * step
    first = rng.choice([0, 60_000_000, MAX_CENTS - spread])

    common = random_contract(rng, first, spread)
    contracts = [dict(common) for _ in range(3)]
    for contract in contracts:
        term = rng.choice(["entry_price", "gain_share", "loss_share", "refurbishment"])
        contract[term] = abs(contract[term] - rng.randint(0, 2))

    month = rng.randint(1, 719)
    check_lost_fees(contracts)
    contracts = without_lost_fees(contracts)
    check_map(contracts, range(month, month + 2), range(first, first + spread, step))


def check_many_months(seed):
    """Over many months, a column holds from 1 to 12 of them, so it may take two turns of the SIMD
    lanes, and the last column may be short."""
    rng = random.Random(seed)
    month_count = [60, 61, 130, 481, 599, 720][seed % 100]
    count, step = rng.choice([33, 70]), rng.choice([1, 1_000_000])
    first, month = 60_000_000, rng.randint(1, 721 - month_count)

    # Each contract saves more a month than the last, and overtakes it a third of the way further on.
    common, saving = random_contract(rng, first, count * step), 1 + count * step // month_count
    contracts, refurbishment = [], 0
    for number in range(3):
        contracts.append(common | {
            "monthly_fee": (3 - number) * saving,
            "monthly_fee_rise": 0,
            "gain_share": rng.randint(0, 5000),
            "loss_share": rng.randint(0, 5000),
            "refurbishment": refurbishment,
        })
        refurbishment += saving * (month + (number + 1) * month_count // 3)

    prices = range(first, first + count * step, step)
    check_lost_fees(contracts)
    contracts = without_lost_fees(contracts)
    check_map(contracts, range(month, month + month_count), prices)


def check_growth(seed):
    """By growth. Small homes and near twins make ties, and large homes pass the highest resale price.
    Over 512 rates, a month takes more than one tile."""
    rng = random.Random(seed)
    count, month_count = rng.choice([(1, 3), (9, 130), (37, 14), (70, 3), (600, 2), (1100, 1)])
    step = rng.randint(1, rng.choice([1, min(4000 // count, 2000)]))
    first = rng.choice([-2000, rng.randint(-2000, 2001 - count * step), 2001 - count * step])
    rates = range(first, first + count * step, step)
    month = rng.choice([1, 11, rng.randint(1, 721 - month_count), 721 - month_count])

    value = rng.choice([300, 1_000_000, 60_000_000, MAX_CENTS])
    contracts = [
        random_contract(rng, value // 2, value) | {"home_value": rng.randint(value // 2, value)}
        for _ in range(rng.choice([2, 3, 26 if count * month_count < 300 else 4]))
    ]
    if seed % 2 == 0:
        contracts = [dict(contracts[0]) for _ in contracts]
        for contract in contracts:
            term = rng.choice(["entry_price", "gain_share", "loss_share", "home_value"])
            contract[term] = abs(contract[term] - rng.randint(0, 2))

    check_lost_fees(contracts)
    contracts = without_lost_fees(contracts)
    check_growth_map(contracts, range(month, month + month_count), rates)
    check_growth_statement(contracts, month, rng.choice(rates))
    check_statement(contracts, month, value)
    check_default_grid(contracts)


def check_minimums(seed):
    """With minimums. Each is within a cent of the cap, or of the fee in one of the months, or is
    anywhere. Near twins make ties, and 20 months take several turns of the SIMD lanes."""
    rng = random.Random(seed)
    value = rng.choice([3000, 1_000_000, 60_000_000, MAX_CENTS // 2])
    first = rng.choice([1, 1, rng.randint(1, 60), 701])
    months = range(first, first + rng.choice([3, 20]))

    contracts = [
        random_contract(rng, value // 2, value) | {"home_value": rng.randint(value // 2, value)}
        for _ in range(rng.choice([2, 3, 5]))
    ]
    contracts[0]["departure_base"] = "entry"
    if seed % 2 == 0:
        contracts = [dict(contracts[0]) for _ in contracts]
    for contract in contracts:
        entry = contract["entry_price"]
        fee = trunc(entry * departure_rate(contract, rng.choice(months)))
        cap = entry * contract["departure_cap"] // 10_000
        near = rng.choice([0, fee, fee, cap, rng.randint(fee, cap), rng.randint(0, entry)])
        is_allowed = contract["departure_base"] == "entry"
        contract["departure_minimum"] = max(near + rng.randint(-1, 1), 0) if is_allowed else 0

    check_lost_fees(contracts)
    contracts = without_lost_fees(contracts)
    check_map(contracts, months, range(0, 2 * value, value // 100 + 1))
    check_growth_map(contracts, months, range(-300, 101, 10))
    for month in (months[0], rng.choice(months)):
        check_statement(contracts, month, value)
        check_growth_statement(contracts, month, rng.randint(-300, 100))


def main():
    for check, seeds in [
        (check_any_prices, range(60)),
        (check_near_twins, range(60, 100)),
        (check_many_months, range(100, 106)),
        (check_growth, range(200, 280)),
        (check_minimums, range(300, 360)),
    ]:
        for seed in seeds:
            print(f"{check.__name__}({seed})", flush=True)
            check(seed)


if __name__ == "__main__":
    main()
