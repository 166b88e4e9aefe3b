A plan for a grant of 2300 pounds
  The storms' harm scores 23602 today. It's higher for each house that floods,
  for deeper water and for likelier storms.

Build in this order. No house is worse off than today at any stage.
  1. With the dam at the head of Moor Beck, 1000 pounds are spent and the harm is 12075.
  2. With the dam on Mill Sike, 1300 pounds are spent and the harm is 8892.
  3. With the middle dam on Moor Beck, 2300 pounds are spent and the harm is 5350.

Left out
  Not the dam by Weir House, since Weir House would be 223 mm worse off in the short storm.
  Not the tall dam on Moor Beck, since it overlaps the middle dam on Moor Beck.

Once it's all built, in the short storm (22 mm in an hour)
  Bridge Cottage has 308 mm over its doorstep today, and would stay dry.
  The Forge has 8 mm over its doorstep today, and would stay dry.
  The peak at the village changes by -0.72 m3/s.

Once it's all built, in the big storm (35 mm in an hour)
  Bridge Cottage has 985 mm over its doorstep today, and would have 925 mm.
  The Forge has 685 mm over its doorstep today, and would have 625 mm.
  The Black Bull has 285 mm over its doorstep today, and would have 225 mm.
  Weir House has 6 mm over its doorstep today, and would stay dry.
  The peak at the village changes by -0.91 m3/s.

Once it's all built, in the long storm (6 mm in each of six hours)
  Bridge Cottage has 662 mm over its doorstep today, and would stay dry.
  The Forge has 362 mm over its doorstep today, and would stay dry.
  The peak at the village changes by -0.03 m3/s.

Not every mix of sites was tried, so some other may do better.
