# Notes

## Open questions about the spec
- **Should the part of a speck outside a protected region be filled?** Here it isn't. The whole speck stays, since half a dot looks worse than a whole one.
- **Is a round white spot on a smooth blue or black animal a speck?** Size, roundness and surroundings can't tell them apart, so it's filled unless the caller protects the animal.
- **The spec gives no numbers** for "unusually bright", size, roundness or surroundings. They're settings, and their defaults were chosen on made-up scenes, not on the resort's photographs.

## Rules that must always hold
1. Every row comes out once, in order.
2. Pixels outside the listed specks are unchanged.
3. Protected regions are never touched.
4. A blob whose branches join farther down is judged as one shape.
5. Only a narrow band of rows is held, however tall the photograph is.
6. A speck is filled from the water around it, and never with a colour brighter or darker than that water.
