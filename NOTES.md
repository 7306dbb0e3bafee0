# Notes

## Open questions about the spec
- **Is "failed" a lie when the customer was charged?** The spec names only double charges and false
  successes, but it asks whether the customer is told the truth. So this fails the trial too, even
  if the client later shows "paid".
- **Does "I don't know yet" take back what the client showed before?** It takes back "failed", if
  it's the client's last word, since such a client is never accused of lying. It doesn't take back
  "paid", since a success message with no charge always fails, and it doesn't excuse two charges.
- **Is "paid" a lie if the charge comes only afterward?** Not here. Two pipes have no common clock,
  so screens are compared with the charges of the whole trial. A client that shows "paid" too early
  is caught in the trial that loses its request, unless it keeps trying until it's charged.
- **Can a trial hold several payments, or a refund?** No. A trial is one payment, so any two charges
  fail it, whatever ids they carry. Matching by id would miss the client that makes up a new id when
  it restarts.

## Rules that must always hold
1. If the customer is charged twice, the trial fails.
2. If the customer is shown a success and isn't charged, the trial fails.
3. A client that says it doesn't know yet is never accused of lying.
4. Every message of the clean conversation is lost, doubled and held back in some trial, and the
   client is killed at every step.
5. A trial disturbs only what it says it does, and its record shows what became of every message.
6. Nothing from one trial, neither a saved file nor a process, reaches the next.
7. A trial that couldn't be judged is never reported as passed.
