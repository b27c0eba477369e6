import ./fixtures { strung }

test "the sheet has the rental list, the loads and the bulb at each hook" {
  var plan = strung()
  plan.start_chain(1, 2)
  expect lines(plan).join("\n") == """
    Rental list
      2 x   5.00 m string,  10 bulbs,  110 W each
      1 x  10.00 m string,  20 bulbs,  220 W each
      In all: 3 strings, 20.00 m, 40 bulbs

    Flags
      ! S2.1 isn't plugged in.

    Outlets
      O1: 330 W of 1800 W, for S1.1, S1.2

    S1.1: 10.00 m, plugged into O1. Count bulbs from the plug; + is away from it.
                                tail  0.00 m
      Hook O1  bulb 1 - 25 cm
                                span  4.04 m  hangs to 2.65 m
      Hook T1  bulb 9 - 21 cm
                                span  4.04 m  hangs to 2.65 m
      Hook T2  bulb 17 - 17 cm
                                tail  1.92 m  hangs to 0.98 m

    S1.2: 5.00 m, plugged into S1.1. Count bulbs from the plug; + is away from it.
                               tail  0.00 m
      Hook T2  bulb 1 - 25 cm
                               span  4.04 m  hangs to 2.65 m
      Hook T3  bulb 9 - 21 cm
                               tail  0.96 m  hangs to 1.94 m

    S2.1: 5.00 m, not plugged in. Count bulbs from the plug; + is away from it.
                               tail  0.00 m
      Hook T1  bulb 1 - 25 cm
                               span  4.04 m  hangs to 2.65 m
      Hook T2  bulb 9 - 21 cm
                               tail  0.96 m  hangs to 1.94 m

    Anchors
      O1   0.00 m across  0.00 m down  3.00 m high
      T1   4.00 m across  0.00 m down  3.00 m high
      T2   8.00 m across  0.00 m down  3.00 m high
      T3  12.00 m across  0.00 m down  3.00 m high
    """
}

test "an empty plan has an empty sheet" {
  expect lines(Plan.new()).join("|")
    == "Rental list|  None||Flags|  None||Outlets|  None||Anchors|  None"
}
