#!/usr/bin/env -S python3 -B
"""Times the built page with a best saved for 1,000 call-outs, and for all 9,999."""
from support.browser import button, run_tests


def open_with_bests(open_tab, count):
    bests = [[{"call_out": number}, {"score": 100, "strokes": 30}] for number in range(1, count + 1)]
    tab = open_tab(saved={"job": {"house": "chapel"}, "bests": bests})
    tab.click("Play in silence")
    return tab


def time_click(tab, label, until):
    """The milliseconds from a click until this promise is kept and the page is laid out."""
    return tab.run(f"""(async () => {{
        const start = performance.now();
        {button(label)}.click();
        await {until};
        document.body.offsetHeight;
        return performance.now() - start;
    }})()""")


def jobs_opens_within_a_second_and_scrolls_to_the_last_call_out(open_tab):
    for count in [1000, 9999]:
        tab = open_with_bests(open_tab, count)
        painted = "new Promise(done => requestAnimationFrame(() => setTimeout(done)))"
        took = time_click(tab, "Jobs", painted)
        print(f"  {took:.0f} ms with {count}")
        assert tab.run(f"Boolean({button('Go to Call-out no. 1')})") and took < 1000

        last = button(f"Go to Call-out no. {count}")
        tab.until(f"(document.querySelector('#call-outs').scrollTop = 1e7, {last})")
        tab.run(f"{last}.click()")
        tab.until_text("aside h2", f"Call-out no. {count}")


def a_move_is_about_as_quick_with_a_thousand_as_with_none(open_tab):
    tabs = [open_with_bests(open_tab, count) for count in [0, 1000]]
    times = [[], []]
    for change, shims in 30 * [("Add", "1"), ("Remove", "0")]:
        for tab, taken in zip(tabs, times):
            taken.append(time_click(tab, f"{change} upper shim", "Promise.resolve()"))
            tab.until_text("output", shims)

    # The quickest of each is the one that a busy machine disturbed least.
    with_none, with_many = map(min, times)
    print(f"  {with_none:.1f} ms with none, and {with_many:.1f} ms with 1000")
    assert with_many < 1.5 * with_none + 1


run_tests(
    jobs_opens_within_a_second_and_scrolls_to_the_last_call_out,
    a_move_is_about_as_quick_with_a_thousand_as_with_none,
)
