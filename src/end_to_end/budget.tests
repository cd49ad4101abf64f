// The advice under --budget.
import server/scenarios
import ../main { advice_in, report_on, with_tool }
import ./samples { gearbox_with, press_trim_pack }

test "a budget goes to the slots that ship the most for it" with scenarios {
  set_time_limit(120s)
  text = gearbox_with(["max 12 cost 150", "cost 900 max 5", "max 4", "max 3 cost 1200", "max 3"])
  with_tool(() => {
    expect advice_in(report_on("margin 12.50, {text}", "--budget 3000")) == """
      Where to spend 3,000
        The best placement found adds 24.00 ± 3.97 parts a shift.
        It costs 3,000.
        It pays for itself in 10 shifts (9 to 12 within the noise).

        Buffer    Slots now  Add   Cost  Gain a shift   Noise
        castings          2   +8  1,200        +16.34  ± 3.72  clear gain
        housings          2   +2  1,800         +7.86  ± 2.43  clear gain

        A buffer's gain is with the other slots in place.

      """
  })
}

test "money that would add nothing is left over" with scenarios {
  text = "margin 0.35, buffer blanks 0 cost 250 max 12, buffer trimmed 1 cost 40 max 4, "
  with_tool(() => {
    expect advice_in(report_on(text + press_trim_pack, "--budget 5000")) == """
      Where to spend 5,000
        The best placement found adds 204.14 ± 0.23 parts a shift.
        It costs 750.
        It pays for itself in 11 shifts (11 to 11 within the noise).

        Buffer  Slots now  Add  Cost  Gain a shift   Noise
        blanks          0   +3   750       +204.14  ± 0.23  clear gain

      """
  })
}

test "a budget buys whole modules" with scenarios {
  set_time_limit(120s)
  text = gearbox_with([
    "module 4 cost 150",
    "cost 120 module 5",
    "module 12 max 400 cost 50",
    "max 1",
    "max 3",
  ])
  with_tool(() => {
    expect advice_in(report_on("margin 12.50, {text}", "--budget 3000")) == """
      Where to spend 3,000
        The best placement found adds 35.08 ± 4.11 parts a shift.
        It costs 3,000.
        It pays for itself in 7 shifts (7 to 8 within the noise).

        Buffer    Slots now  Add   Cost  Gain a shift   Noise
        castings          2  +12  1,800        +20.40  ± 3.76  clear gain
        housings          2  +10  1,200        +15.40  ± 3.21  clear gain

        A buffer's gain is with the other slots in place.

      """
  })
}

test "a module is bought whole, and no more of them than help" with scenarios {
  text = """
    margin 2, buffer blanks 0 module 5 cost 20
    station Press, starts, cycle 20s, changeover every 10 parts for 3m, gives blanks
    station Weld, takes blanks, cycle 40s, ships
    """
  with_tool(() => {
    expect advice_in(report_on(text, "--budget 5000")) == """
      Where to spend 5,000
        The best placement found adds 205.78 ± 0.42 parts a shift.
        It costs 100.
        It pays for itself in 1 shift (1 to 1 within the noise).

        Buffer  Slots now  Add  Cost  Gain a shift   Noise
        blanks          0   +5   100       +205.78  ± 0.42  clear gain

      """
  })
}

test "with nothing to buy, the first reason that applies is given" with scenarios {
  (blanks, trimmed, reason) = each(
    ("cost 250", "cost 40", "No placement that was tried adds any output."),
    ("cost 601", "cost 600", "No placement that was tried adds any output."),
    ("cost 601", "cost 40 max 1", "No slot fits the budget."),
    ("cost 601 max 1", "max 1", "No buffer has room for another slot."),
    ("cost 150 module 4 max 5", "max 1", "No placement that was tried adds any output."),
    ("cost 151 module 4", "cost 1 module 4 max 4", "No whole module fits the budget."),
    ("cost 1000000000 module 1000000000", "max 1", "No slot fits the budget."),
    ("cost 1 module 4 max 4", "max 1", "No buffer has room for a whole module."),
    ("cost 1 module 4 max 1", "max 1", "No buffer has room for another slot."),
  )
  text = "margin 2, buffer blanks 1 {blanks}, buffer trimmed 1 {trimmed}, "
    + press_trim_pack.replace("changeover every 6 parts for 90s", "")
  with_tool(() => {
    expect advice_in(report_on(text, "--budget 600")) == "Where to spend 600\n  {reason}\n"
  })
}
