# Coin provenance register

An HTTP register of coins and their ownership histories.
