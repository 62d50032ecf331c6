# Controller Rail Planner

A lane editor for plug-in control modules, which places power feeds and shows which signal addresses
shift when a module moves.
