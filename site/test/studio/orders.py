"""The order in which the tests clear a jam, which is `all_letters` in src/helpers.tests."""

ALL_LETTERS = "cvxzbhfsagdtyeqwur"
ALL_BUT_R = ALL_LETTERS.removesuffix("r")
