/* These take the focus only to keep it from a scan, so they show no ring. */
[tabindex="-1"] { outline: none }
