# example/app/billing.py:9 TODO: remove this after March, once ticket 42 closes.
2026-04-01 example/app/billing.py "after March"

# example/app/cart.js:5 HACK: delete once the client signs off
no example/app/cart.js "the client signs off"
