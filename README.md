# Corrected Utility Bills
An HTTP service that rebuilds past bills after misread or crossed meters, and approves all the
affected customers' corrections as one case.
