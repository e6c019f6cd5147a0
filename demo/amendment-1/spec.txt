Hillside School: new roof

1. Scope
1.1 Replace the roof of the main hall during the summer holiday.

2. Safeguarding
2.1 Everyone on site must hold a current background check.

3. Roofing
3.1 Lay slate tiles, with a guarantee of at least 25 years.
3.2 Take the old tiles
to a licensed tip.

4. Payment
4.1 The County pays within 30 days of each invoice.
