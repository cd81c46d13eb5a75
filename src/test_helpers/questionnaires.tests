// Originals that the tests of several subjects use.
pub const breaches = "Confirm that you report all breaches within 24 hours."

pub const insurance = """
  1. Security
     1.1 Are you insured?
         Answer:
     1.2 {breaches}
         Answer:
  """

pub const company = """
  1. Company
  1.1 Are you insured?
  Answer:
  1.2 Will you report a breach within 24 hours?
  Answer:
  """
