Hillside School: new roof

1. Scope
1.1 Replace the roof of the main hall during the summer holiday.

2. Roofing
2.1 Lay clay tiles, with a guarantee of at least
10 years.
2.2 Take the old tiles to a licensed tip.

3. Payment
3.1 The County pays within 30 days of each invoice.
