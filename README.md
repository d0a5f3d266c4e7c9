# fixedwidth
Writes fixed-column batch files from typed layouts, filling in sequence numbers, counts and control totals for nested groups.
