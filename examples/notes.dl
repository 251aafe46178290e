% The sleep notes. The review and the model cite each other.
cites(sleep_claim, memory_review).
cites(memory_review, replay_model).
cites(replay_model, memory_review).
cites(replay_model, "Hale 2014").
supports(nap_trial, sleep_claim).
disagrees(failed_replication, nap_trial).
retracted("Hale 2014").

% The soil notes, which a question about sleep never needs.
cites(carbon_claim, tillage_review).
cites(tillage_review, field_survey).
cites(field_survey, core_method).
cites(core_method, "Osei 2009").
cites("Osei 2009", density_tables).
cites(policy_draft, carbon_claim).
cites(grant_report, policy_draft).
supports(farm_diary, field_survey).
retracted("Osei 2009").
