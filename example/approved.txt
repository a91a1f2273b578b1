4 Structure
  4.1 Materials
  4.2 Limit loads
  4.3 Ultimate loads
  4.4 Finish
5 Verification
  5.1 Test the loads of 4.2 through 4.3.
