# pity

Yes-or-no draws whose odds rise after each miss, calibrated to a promised long-run rate.
