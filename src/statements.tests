import ./samples { visit }

test "a statement itemizes every settlement" {
  var account = samples.account()
  visit(edit account, "A=43 B", :reserved("R-1"))
  account.confirm(account.payouts(0)[0], "re_1")
  visit(edit account, "A.1=44", :sold_out)
  visit(edit account, "C=41")

  expect statement(account) == """
    Order 1001 for Ann Lee

    Bought
      A Trail Runner, size 42                  100.00
      B City Loafer, size 41                    80.00
      C Beach Sandal, size 42                   60.00
      Second pair 50% off                      -40.00
      Spend 200.00, save 20.00                 -20.00
      Paid                                     180.00
        by card visa-4242                      135.00
        by voucher gift-77                      45.00

    Settlement 1
      A Trail Runner, size 42                          exchanged for size 43: tag A.1, reservation R-1
      B City Loafer, size 41                    80.00  returned
      Offer unwound: Second pair 50% off       -10.00
      Offer unwound: Spend 200.00, save 20.00  -20.00
      Refund                                    50.00
        to card visa-4242                       37.50  sent, reference re_1
        to voucher gift-77                      12.50  owed, not confirmed yet

    Settlement 2
      A.1 Trail Runner, size 43                100.00  returned, as size 44 is sold out
      Offer unwound: Second pair 50% off       -30.00
      Refund                                    70.00
        to card visa-4242                       52.50  owed, not confirmed yet
        to voucher gift-77                      17.50  owed, not confirmed yet

    Not settled yet
      C Beach Sandal, size 42                          waiting to hear whether size 41 is in stock

    Kept
      C Beach Sandal, size 42                   60.00
      Price of what you keep                    60.00
      Refunds in all                           120.00

    """
}

test "each replacement has its own size, and an offer has the name that the order gave it" {
  var account = samples.other_account()
  visit(edit account, "A=43 B=46", :reserved("R-1"))
  visit(edit account, "A.1=42 B.1=47", :reserved("R-2"))
  visit(edit account, "A.2")
  visit(edit account, "B.2=48")

  expect statement(account) == """
    Order 1002 for Bo Lee

    Bought
      B Trail Runner, size 45            90.00
      A City Loafer, size 44             50.00
      C Garden Clog, size 44             20.00
      10% off the order                 -16.00
      Paid                              144.00
        by voucher gift-77               24.00
        by card visa-4242                72.00
        by card amex-9                   48.00

    Settlement 1
      B Trail Runner, size 45                   exchanged for size 46: tag B.1, reservation R-1
      A City Loafer, size 44                    exchanged for size 43: tag A.1, reservation R-1
      Refund                              0.00

    Settlement 2
      B.1 Trail Runner, size 46                 exchanged for size 47: tag B.2, reservation R-2
      A.1 City Loafer, size 43                  exchanged for size 42: tag A.2, reservation R-2
      Refund                              0.00

    Settlement 3
      A.2 City Loafer, size 42           50.00  returned
      Offer unwound: 10% off the order   -5.00
      Refund                             45.00
        to voucher gift-77                7.50  owed, not confirmed yet
        to card visa-4242                22.50  owed, not confirmed yet
        to card amex-9                   15.00  owed, not confirmed yet

    Not settled yet
      B.2 Trail Runner, size 47                 waiting to hear whether size 48 is in stock

    Kept
      B.2 Trail Runner, size 47          90.00
      C Garden Clog, size 44             20.00
      10% off the order                 -11.00
      Price of what you keep             99.00
      Refunds in all                     45.00

    """
}

test "text from outside can't add lines to a statement" {
  var sale = samples.sale()
  sale.customer = "Ann\nRefund"
  sale.pairs[0].name = "Loafer\nRefund"
  var account = Account.open(orders.Order.of(sale))
  visit(edit account, "B=42", :reserved("R\nRefund"))
  expect not statement(account).contains("\nRefund")
}

test "text from outside can't add lines to a quote" {
  var sale = samples.sale()
  sale.customer = "Ann\nRefund"
  sale.pairs[0].name = "Loafer\nRefund"
  var account = Account.open(orders.Order.of(sale))
  expect account.take_back(samples.scan_of("B=42"))
  expect not quote(account).contains("\nRefund")
}
