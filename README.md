# Route Origin Verdicts

A UDP server that checks whether a network is authorized to announce an address block.
