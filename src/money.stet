// Amounts of money, exact to the cent.

pub type Money = Decimal(2)
pub type NotNegative = Money where it >= 0

// What one document may be for. Over nine million of the largest fit in a total.
pub type Amount = Money where -9_999_999_999.99 <= it <= 9_999_999_999.99
pub type PlanAmount = Money where 0 <= it <= 9_999_999_999.99
pub type OrderAmount = Money where 0.01 <= it <= 9_999_999_999.99
