import ./samples { visit }

test "a statement itemizes every settlement" {
  var account = samples.account()
  visit(edit account, "A=43 B", :reserved("R-1"))
  account.confirm(account.payouts(0)[0], "re_1")
  visit(edit account, "A.1=44", :sold_out)
  visit(edit account, "C=41")

  expect statement(account) == """
    Order 1001 for Ann Lee

    Bought
      A Trail Runner, size 42                  100.00
      B City Loafer, size 41                    80.00
      C Beach Sandal, size 42                   60.00
      Second pair 50% off                      -40.00
      Spend 200.00, save 20.00                 -20.00
      Paid                                     180.00
        by card visa-4242                      135.00
        by voucher gift-77                      45.00

    Settlement 1
      A Trail Runner, size 42                          exchanged for size 43: tag A.1, reservation R-1
      B City Loafer, size 41                    80.00  returned
      Offer unwound: Second pair 50% off       -10.00
      Offer unwound: Spend 200.00, save 20.00  -20.00
      Refund                                    50.00
        to card visa-4242                       37.50  sent, reference re_1
        to voucher gift-77                      12.50  owed, not confirmed yet

    Settlement 2
      A.1 Trail Runner, size 43                100.00  returned, as size 44 is sold out
      Offer unwound: Second pair 50% off       -30.00
      Refund                                    70.00
        to card visa-4242                       52.50  owed, not confirmed yet
        to voucher gift-77                      17.50  owed, not confirmed yet

    Not settled yet
      C Beach Sandal, size 42                          waiting to hear whether size 41 is in stock

    Kept
      C Beach Sandal, size 42                   60.00
      Price of what you keep                    60.00
      Refunds in all                           120.00

    """
}

test "text from outside can't add lines to a statement" {
  var sale = samples.sale()
  sale.customer = "Ann\nRefund"
  sale.pairs[0].name = "Loafer\nRefund"
  var account = Account.open(orders.Order.of(sale))
  visit(edit account, "B=42", :reserved("R\nRefund"))
  expect not statement(account).contains("\nRefund")
}
