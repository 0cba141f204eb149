expect Chance.one_in(1) == Chance.certain()
expect Chance.one_in(8).probability() == 0.125
expect Chance.one_in(3).parts == 1_431_655_765
expect Chance.one_in(all_parts).cutoff() == 0
expect Chance.certain().cutoff() == u32.max_value()
