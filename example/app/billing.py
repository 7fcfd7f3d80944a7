HELP = "# TODO: this is a string, so it isn't a reminder"

# TODO(ann): remove this after March 2026,
# once ticket 42 closes.
def legacy_total(order):
    return order.cents / 100  # FIXME: use Decimal once #57 is fixed


# TODO: remove this after March, once ticket 42 closes.
RETRIES = 3
