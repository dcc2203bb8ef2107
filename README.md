# oredraw

Simulates broken rock trickling toward underground loading points, and compares two rules for
dispatching the loaders.
