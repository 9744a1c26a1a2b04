"""Scripts that read the page back, and moves that several checks make."""


def drawn(grid):
    """A grid as it's drawn, with a dot for each blank."""
    return f"""[...document.querySelectorAll('.cell.in-{grid}')]
        .map(cell => cell.querySelector('svg text')?.textContent ?? '.').join(' ')"""


IS_SOLVED = "!!document.querySelector('#solved')"
BREAKFAST = "document.querySelector('.levels button').ariaLabel"
ONE_TICK = "Breakfast, 5 pans, 1 solved"


def solve_breakfast(tab):
    for grid, numbers in [("rack", [1, 3, 2]), ("log", [1, 2]), ("order", [2, 5, 1])]:
        for index, number in enumerate(numbers):
            tab.fill(grid, index, number)
    tab.expect(IS_SOLVED, True)
