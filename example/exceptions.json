{"filters": [], "assertions": []}
