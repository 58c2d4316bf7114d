# Retirement Village Exit Costs

A command that compares retirement village contracts across leaving dates and resale prices.
