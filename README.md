# Shaken, Swept and Picked Up

Turns orchard machines' position logs into the harvest history of each almond row.
